# The scripts that count instructions begin by sourcing this, which skips them if there's no
# valgrind. Unlike a time, a count doesn't depend on cache misses or on how busy the machine is.

if ! command -v valgrind > /dev/null; then
  echo "it needs valgrind to count instructions" > "$SKIP_FILE"
  exit 0
fi

# Runs a command, and prints whatever it prints, and then how many instructions it took. It fails if
# the command does, or if it takes longer than any `time_limit` that the script has set, in seconds.
count_instructions() (
  work=$(mktemp -d)
  trap 'rm -rf "$work"' EXIT
  timeout "${time_limit:-0}" valgrind --tool=cachegrind --cache-sim=no --log-file="$work/log" \
    --cachegrind-out-file="$work/counts" "$@" || exit
  awk '$1 == "summary:" { print $2 }' "$work/counts"
)
