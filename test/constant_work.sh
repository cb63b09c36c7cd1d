#!/bin/sh
# An ordinary operation has to take about as many instructions with a thousand caches, or thousands
# of slabs, as with one cache and a dozen objects.
set -e
. test/common/instructions.sh

stet build bench/churn.stet -o tmp/churn

# Each run gives its operations and its instructions. One with none shows what the setup takes.
per_operation() {
  set -- $(count_instructions tmp/churn "$@" 0) $(count_instructions tmp/churn "$@" 1000000)
  test $# = 4
  echo $((($4 - $2) / $3))
}

# In slabs of one object there's nothing to search, and every free moves a slab.
few=$(per_operation 4096 1 12)
echo "$few instructions with 12 objects"
test "$few" -gt 0

# The arguments are the object size, and the numbers of caches and objects.
check() {
  many=$(per_operation "$@")
  echo "$many instructions with $3 objects of size $1 in $2 caches"
  test $((4 * many)) -le $((5 * few))
}

# These slabs hold 1, 4 and 512 objects.
check 4096 1 15000
check 4096 1000 15000
check 1024 1 60000
check 1024 1000 60000
check 8 1 250000
check 8 1000 250000
