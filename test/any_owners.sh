#!/bin/sh
# Whatever a kernel's habits, the work for each of its calls and callbacks may grow only with the
# logarithm of the pool's pages.
set -e

if ! command -v valgrind > /dev/null; then
  echo "it needs valgrind to count instructions" > "$SKIP_FILE"
  exit 0
fi

stet build bench/any_owners.stet -o tmp/any_owners

order=13
limit=$((100 * order))

failed=0
for seed in $(seq 40); do
  calls=$(timeout 20 valgrind --tool=cachegrind --cache-sim=no --log-file=tmp/any_owners.log \
    --cachegrind-out-file=tmp/any_owners.counts tmp/any_owners $seed $((1 << order))) || {
    echo "seed $seed: it didn't finish"
    failed=1
    continue
  }

  each=$(($(awk '$1 == "summary:" { print $2 }' tmp/any_owners.counts) / calls))
  echo "seed $seed: $each instructions for each of $calls calls and callbacks"
  test "$each" -gt 0
  test "$each" -le $limit || failed=1
done

exit $failed
