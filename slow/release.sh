#!/bin/sh
# Releases several programs that import the package. What an importer has to prove depends on which
# calls it makes. Run this from the package's folder, after any change to its code or its proofs.
set -e
for program in demo/palette.stet demo/monitor.stet slow/every_call.stet; do
  test/release.sh "$program"
done
