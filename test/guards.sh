#!/bin/sh
# An importer's release doesn't use claims to prove a guard in one of our generic methods, and then
# rejects it. They're all in birch.stet, so any guard there has to be one that a check can prove.
set -e
report=$(stet check -v 2>&1)
if echo "$report" | grep '^birch\.stet:.*the guard on'; then
  echo "Move these guards into a function that isn't generic."
  exit 1
fi
