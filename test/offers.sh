#!/bin/sh
# Each job has to get the right answers, and take only seconds.
set -e

stet build bench/offers.stet -o tmp/offers

failed=0
run() {
  timeout 10 tmp/offers "$@" || { echo "$1 was wrong or slow in $2 pages"; failed=1; }
}

run clear_for_pipes 16384 1000000
run clear_for_one_object 16384 1000000
run reclaim_tasks_in_vain 16384
run replace_zombies 16384
run reclaim_buffers_in_vain 262144
run evict_timers 32768
run refuse_half_the_pool 65536
run clear_for_buffers 65536
run keep_every_task 65536
run clear_for_kinds_in_turn 65536
run clear_highest_first 65536
run evict_tasks_in_pairs 65536

exit $failed
