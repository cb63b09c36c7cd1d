#!/bin/sh
# When pages are short, ten times as many caches may take ten times as many instructions, since each
# owner has to be asked. They mustn't take a hundred times as many.
set -e

if ! command -v valgrind > /dev/null; then
  echo "it needs valgrind to count instructions" > "$SKIP_FILE"
  exit 0
fi

stet build bench/short_of_pages.stet -o tmp/short_of_pages

count() {
  valgrind --tool=callgrind --callgrind-out-file=tmp/short_of_pages.counts --quiet \
    tmp/short_of_pages "$@" || return
  awk '$1 == "summary:" { print $2 }' tmp/short_of_pages.counts
}

# A run with no repeats shows what the setup takes.
per_repeat() {
  set -- $(count "$@" 0) $(count "$@" 20)
  test $# = 2
  echo $((($2 - $1) / 20))
}

few=$(per_repeat 100)
many=$(per_repeat 1000)
echo "$few instructions with 100 caches, and $many with 1000"
test "$few" -gt 0
test "$many" -le $((12 * few))
