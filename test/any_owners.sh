#!/bin/sh
# Whatever a kernel's habits, the work for each of its calls and callbacks may grow only with the
# logarithm of the pool's pages.
set -e

if ! command -v valgrind > /dev/null; then
  echo "it needs valgrind to count instructions" > "$SKIP_FILE"
  exit 0
fi

stet build bench/any_owners.stet -o tmp/any_owners

order=13
limit=$((100 * order))

failed=0

# The arguments are the seed, and the order of the smallest block that may be asked for.
check() {
  calls=$(timeout 20 valgrind --tool=cachegrind --cache-sim=no --log-file=tmp/any_owners.log \
    --cachegrind-out-file=tmp/any_owners.counts tmp/any_owners $1 $((1 << order)) $2) || {
    echo "seed $1, from order $2: it didn't finish"
    failed=1
    return
  }

  each=$(($(awk '$1 == "summary:" { print $2 }' tmp/any_owners.counts) / calls))
  echo "seed $1, from order $2: $each instructions for each of $calls calls and callbacks"
  test "$each" -gt 0
  test "$each" -le $limit || failed=1
}

# These ask for blocks of 1 to 8 pages, and then for a sixteenth to a half of the pool.
for seed in $(seq 40); do check $seed 0; done
for seed in $(seq 41 80); do check $seed $((order - 4)); done

exit $failed
