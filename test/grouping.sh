#!/bin/sh
# The summaries are too large for a build that isn't optimised.
set -e
stet build bench/grouping.stet -o tmp/grouping
tmp/grouping
