#!/bin/sh
# With 16 times as many pages, and so of marks, offers and rounds, a job may take at most 20 times
# as many instructions. So none of those can take work in proportion to the pool.
set -e
. test/common/instructions.sh

stet build bench/spare_objects.stet -o tmp/constant_offers

# The arguments are a job and a number of pages. The count comes after the job's own output.
count() {
  output=$(count_instructions tmp/constant_offers "$1" "$2" $((32 * $2))) || return
  echo "$output" | tail -n 1
}

failed=0
for job in replace whole_pool refuse; do
  few=$(count $job 256)
  many=$(count $job 4096)
  echo "$job: $few instructions with 256 pages, and $many with 4096"
  test "$few" -gt 0
  test "$many" -le $((20 * few)) || failed=1
done

exit $failed
