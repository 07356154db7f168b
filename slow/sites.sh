#!/bin/sh
# Checks that up to 100,000 sites stay apart, which takes minutes. Run this from the package's folder.
set -e
stet build bench/sites.stet -o tmp/sites
tmp/sites large > tmp/sites.txt
cat tmp/sites.txt
sed -n 's/.* a threshold of //p' tmp/sites.txt > tmp/sites.found
printf '0.903\n0.441\n0.469\n' | diff - tmp/sites.found
