#!/bin/sh
# Four loads on a store whose days are in 8,000 separate spans:
# 1. They're preserved, whether they come from one hold, many holds, lifts or stays.
# 2. Each of those stays is warned of.
# 3. They're kept for a lawyer, and then released.
# 4. A folder releases them while 1,000 folders inside it are held.
# Each command should take a second or so, and would take minutes if its time grew with the cube of
# the spans.
set -eu
. "$(dirname "$0")/helpers.sh"
spans=8000

# Prints the row once for each of the days, with DAY and N filled in.
rows() {
  awk -v spans="$spans" -v row="$1" 'BEGIN {
    for (n = 0; n < spans; n++) {
      line = row
      gsub("DAY", sprintf("%d-%02d-10", 1500 + int(n / 12), n % 12 + 1), line)
      gsub("N", n, line)
      print line
    }
  }'
}

# Checks that the instruction which begins with these words has all of the spans.
expect_all_spans() {
  grep -- "$1" out | tr , '\n' > spans
  expect_count ' to [0-9]' "$spans" spans
}

# 1. Runs these rows of holds and moves in a new register.
expect_preserved() {
  echo "preserving $1"
  printf 'hold,action,kind,name,from,to\n%s\n' "$2" > holds.csv
  printf 'date,person,action,team\n%s\n' "${3:-}" > moves.csv
  "$PROGRAM" --register "$1" init > out
  holds_within 60 --register "$1" run --inventory stores.csv --moves moves.csv --holds holds.csv
  expect_all_spans '#1 preserve'
}

printf 'store,kind,owner\nbox,mailbox,ann\n' > stores.csv
expect_preserved one-hold "$(rows h,place,store,box,DAY,DAY)"
expect_preserved many-holds "$(rows hN,place,store,box,DAY,DAY)"
expect_preserved many-lifts "$(echo h,place,store,box,,; rows h,lift,store,box,DAY,DAY)"
expect_preserved many-stays h,place,team,t,, \
  "$(rows DAY,ann,join,t; rows DAY,ann,leave,t | sed 's/-10,/-20,/')"

# 2. Each stay is then begun a day sooner, and is warned of, since an earlier run ends it.
{ echo date,person,action,team; rows DAY,ann,join,t | sed 's/-10,/-09,/'; } > moves.csv
holds_within 60 --register many-stays run --moves moves.csv
expect_count 'but an earlier run ends that stay on .*-20,' "$spans"

# 3. Closing the holds then keeps every span, in one request or in 8,000, until they're approved.
expect_kept_then_released() {
  echo "releasing $1"
  printf 'hold,action,kind,name,from,to\n%s\n' "$2" > holds.csv
  "$PROGRAM" --register "$1" require-approval > out
  holds_within 60 --register "$1" run --holds holds.csv
  requests=$(grep -o ' R[0-9]*' out)
  holds_within 60 --register "$1" approve $requests --by lee
  expect_all_spans '#2 release'
}

expect_kept_then_released one-hold h,close,,,,
expect_kept_then_released many-holds "$(rows hN,close,,,,)"

# 4. Every span of a folder is released, while 1,000 folders inside it are held.
{ printf 'store,kind,owner\nS:,folder,outer\n'; seq -f 'S:/%.0f,folder,inner' 1000; } > stores.csv
{ echo hold,action,kind,name,from,to; rows g,place,team,outer,DAY,DAY; echo h,place,team,inner,2160-01-01,; } > holds.csv
"$PROGRAM" --register nested init > out
"$PROGRAM" --register nested run --inventory stores.csv --holds holds.csv > out
printf 'hold,action,kind,name,from,to\ng,close,,,,\n' > holds.csv
holds_within 30 --register nested run --holds holds.csv
expect_count ' releases S:, but keep .*: 2160-01-10 to ' 1000
