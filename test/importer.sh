#!/bin/sh
# README.md's example has to work in a project of its own, which mustn't be left to prove the
# package's claims. With a `proved require` on its pub functions, that took most of a minute.
set -e

work=$(mktemp -d)
trap 'rm -rf "$work"' EXIT

# The other scripts are writing to tmp/, so this adds a copy of just the package's own files.
mkdir "$work/slab"
cp -R package.stet slab.stet src "$work/slab"

stet new "$work/kernel" tool empty > /dev/null
rm -f "$work"/kernel/src/*.tests
awk '/^```/ { is_code = /stet/; next } is_code' README.md > "$work/kernel/src/main.stet"

cd "$work/kernel"
stet add ../slab course/slab > /dev/null
test "$(stet run src/main.stet)" = "4 tasks in use"

stet prove > ../prove.txt 2>&1 || true
cat ../prove.txt
grep -q '^prove: passed' ../prove.txt
test "$(grep -c '^Proved' ../prove.txt)" = 0
