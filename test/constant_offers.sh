#!/bin/sh
# With 16 times as many pages, and so of marks, offers and rounds, a job may take at most 20 times
# as many instructions. So none of those can take work in proportion to the pool.
set -e

if ! command -v valgrind > /dev/null; then
  echo "it needs valgrind to count instructions" > "$SKIP_FILE"
  exit 0
fi

stet build bench/spare_objects.stet -o tmp/constant_offers

count() {
  valgrind --tool=callgrind --callgrind-out-file=tmp/constant_offers.counts --quiet \
    tmp/constant_offers "$1" "$2" $((32 * $2)) > /dev/null || return
  awk '$1 == "summary:" { print $2 }' tmp/constant_offers.counts
}

failed=0
for job in replace whole_pool refuse; do
  few=$(count $job 256)
  many=$(count $job 4096)
  echo "$job: $few instructions with 256 pages, and $many with 4096"
  test "$few" -gt 0
  test "$many" -le $((20 * few)) || failed=1
done

exit $failed
