#!/bin/sh
# Checks how many clusters six long streams end with, and how tight those are.
set -e
stet build bench/main.stet -o tmp/streams
tmp/streams > tmp/streams.txt
sed -n 's/.* ns an item, //p' tmp/streams.txt > tmp/streams.found
diff - tmp/streams.found <<END
14 clusters, error 0.0239
200 clusters, error 0.0099
207 clusters, error 0.0000
872 clusters, error 0.3764
82420 clusters, error 0.2282
868 clusters, error 0.1606
END
