#!/bin/sh
# In a pool of 262,144 tasks, each job has to get these answers, and take only seconds.
set -e

stet build bench/spare_objects.stet -o tmp/spare_objects
for job in pipes whole_pool refuse; do
  tmp/spare_objects $job 16384 1000000
done > tmp/spare_objects.txt 2> tmp/spare_objects.times

diff - tmp/spare_objects.txt <<'END'
pipes: 1262144 offers, 0 reclaims, 0 tasks in use
whole_pool: 1262144 offers, 0 reclaims, 0 tasks in use
there's no memory for another pipe
refuse: 0 offers, 245746 reclaims, 16399 tasks in use
END

cat tmp/spare_objects.times
test "$(awk '$2 == "took" && $3 < 10000' tmp/spare_objects.times | wc -l)" = 3
