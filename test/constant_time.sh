#!/bin/sh
# With 10,000 times as many objects, an operation may be slower by cache misses and a busy machine,
# but not by a factor of 20.
set -e

stet build bench/constant_time.stet -o tmp/constant_time
tmp/constant_time > tmp/constant_time.txt
cat tmp/constant_time.txt

few=$(awk '$1 == 100 { print $3 }' tmp/constant_time.txt)
many=$(awk '$1 == 1000000 { print $3 }' tmp/constant_time.txt)
test "$many" -lt $((20 * few))
