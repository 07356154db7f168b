#!/bin/sh
# The streams are too long for a build that isn't optimised.
set -e
stet build bench/memory.stet -o tmp/memory
tmp/memory
