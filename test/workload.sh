#!/bin/sh
# Ten million operations have to finish in seconds in each pool, and lose nothing.
set -e

stet build demo/workload.stet -o tmp/workload
tmp/workload > tmp/workload.txt
cat tmp/workload.txt

test "$(grep -c 'every page came back' tmp/workload.txt)" = 3
test "$(awk '/10000000 operations in/ && $6 < 10000' tmp/workload.txt | wc -l)" = 3
