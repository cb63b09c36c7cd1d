#!/bin/sh
# With 16 times as many pages, and so of marks, offers and rounds, a job may take at most 20 times
# as many instructions. So none of those can take work in proportion to the pool.
set -e
. test/common/instructions.sh

stet build bench/offers.stet -o tmp/constant_offers

failed=0
for job in replace_tasks clear_for_one_object reclaim_tasks_in_vain; do
  few=$(count_instructions tmp/constant_offers $job 256 $((32 * 256)))
  many=$(count_instructions tmp/constant_offers $job 4096 $((32 * 4096)))
  echo "$job: $few instructions with 256 pages, and $many with 4096"
  test "$few" -gt 0
  test "$many" -le $((20 * few)) || failed=1
done

exit $failed
