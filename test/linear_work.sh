#!/bin/sh
# When pages are short, eight times as many caches may take about eight times as many instructions,
# since each owner has to be asked, or each slab released. They mustn't take 64 times as many.
set -e
. test/common/instructions.sh

stet build bench/short_of_pages.stet -o tmp/short_of_pages

# A run with no repeats shows what the setup takes.
per_repeat() {
  set -- $(count_instructions tmp/short_of_pages "$@" 0) \
    $(count_instructions tmp/short_of_pages "$@" 20)
  test $# = 2
  echo $((($2 - $1) / 20))
}

failed=0
for job in refuse reclaim release grow; do
  few=$(per_repeat $job 128)
  many=$(per_repeat $job 1024)
  echo "$job: $few instructions with 128 caches, and $many with 1024"
  test "$few" -gt 0
  test "$many" -le $((10 * few)) || failed=1
done

exit $failed
