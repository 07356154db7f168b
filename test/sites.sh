#!/bin/sh
# The streams are too large for a build that isn't optimised.
set -e
stet build bench/sites.stet -o tmp/sites
tmp/sites
