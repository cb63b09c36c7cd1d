#!/bin/sh
# Whatever a kernel's habits, the work for each of its calls and callbacks may grow only with the
# logarithm of the pool's pages.
set -e
. test/common/instructions.sh

stet build bench/any_owners.stet -o tmp/any_owners

order=13
limit=$((100 * order))
time_limit=20

# The arguments are the order of the smallest block that may be asked for, and a range of seeds.
check() {
  least=$1
  failed=0
  for seed in $(seq $2 $3); do
    counts=$(count_instructions tmp/any_owners $seed $((1 << order)) $least) || {
      echo "seed $seed, from order $least: it didn't finish"
      failed=1
      continue
    }

    set -- $counts
    calls=$1
    each=$(($2 / calls))
    echo "seed $seed, from order $least: $each instructions for each of $calls calls and callbacks"
    test "$each" -gt 0 && test "$each" -le $limit || failed=1
  done

  return $failed
}

# Some kernels ask for blocks of 1 to 8 pages, and the others for a sixteenth to a half of the pool.
check 0 1 40 &
small=$!
check $((order - 4)) 41 100 &
large=$!

failed=0
wait $small || failed=1
wait $large || failed=1
exit $failed
