#!/bin/sh
# Each job has to get the right answers, and take only seconds.
set -e

stet build bench/hard_offers.stet -o tmp/hard_offers

failed=0
run() {
  timeout 10 tmp/hard_offers "$1" "$2" || { echo "$1 was wrong or slow in $2 pages"; failed=1; }
}

run one_timer 16384
run one_buffer 262144
run buffers 65536
run kept_tasks 65536
run kinds_in_turn 65536
run highest_first 65536
run busy_owner 32768
run tasks_in_pairs 65536
run nearly_empty 65536

exit $failed
