#!/bin/sh
# Checks that uneven counts add little to the time that a grouping takes.
set -e
stet build bench/grouping.stet -o tmp/one_hot
tmp/one_hot one-hot
