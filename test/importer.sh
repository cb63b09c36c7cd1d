#!/bin/sh
# README.md's examples have to work in a project of their own, which mustn't be left to prove the
# package's claims. With a `proved require` on its pub functions, that took most of a minute.
set -e

work=$(mktemp -d)
trap 'rm -rf "$work"' EXIT

# The other scripts are writing to tmp/, so this adds a copy of just the package's own files.
mkdir "$work/slab"
cp -R package.stet slab.stet src "$work/slab"

cp README.md "$work"
cd "$work"

# README.md's own commands make the project, and go into it.
eval "$(awk '/^```/ { is_code = /sh/; next } is_code' README.md)" > /dev/null

# The arguments are the example's number, and what it has to print.
check() {
  awk -v wanted="$1" '/^```/ { is_code = /stet/ && ++seen == wanted; next } is_code' ../README.md \
    > src/main.stet
  test "$(stet run src/main.stet)" = "$2"

  stet prove > ../prove.txt 2>&1 || true
  cat ../prove.txt
  grep -q '^prove: passed' ../prove.txt
  test "$(grep -c '^Proved' ../prove.txt)" = 0
}

check 1 "4 tasks in use"
check 2 "offered [4096, 6144]"
check 3 "began as RRRRRRRRRR"
