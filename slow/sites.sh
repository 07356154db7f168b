#!/bin/sh
# Checks that up to 100,000 groups stay apart, which takes minutes. Run this from the package's folder.
set -e
stet build bench/sites.stet -o tmp/sites
tmp/sites large
