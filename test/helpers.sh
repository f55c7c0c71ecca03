# What the scripts share. Each keeps its last command's output in the file out.

# Runs the program with these arguments, and gives it this many seconds.
holds_within() {
  seconds=$1
  shift
  timeout "$seconds" "$PROGRAM" "$@" > out \
    || { echo "$(echo "$*" | cut -c -100): failed, or took over $seconds seconds"; exit 1; }
}

# Prints how many lines match the pattern, in out or in the file that's named after it.
count_lines() {
  grep -c -- "$1" "${2:-out}" || true
}

# Checks that this many lines match the pattern, in out or in the file that's named after the number.
expect_count() {
  count=$(count_lines "$1" "${3:-out}")
  [ "$count" = "$2" ] || { echo "expected $2 lines with '$1', but got $count"; exit 1; }
}
