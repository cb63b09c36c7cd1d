#!/bin/sh
# In a full pool, five million tasks have to be reset in only seconds.
set -e

stet build bench/reset_tasks.stet -o tmp/reset_tasks
tmp/reset_tasks 4096 5000000 > tmp/reset_tasks.txt 2> tmp/reset_tasks.time

diff - tmp/reset_tasks.txt <<'END'
16384 tasks, 5000000 replaced by a clean one at the same address
END

cat tmp/reset_tasks.time
test "$(awk '$2 == "took" && $3 < 10000' tmp/reset_tasks.time | wc -l)" = 1
