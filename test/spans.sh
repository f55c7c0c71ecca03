#!/bin/sh
# One store is held for 8,000 separate days. Each command should take a second or so, and would
# take minutes if its time grew with the cube of the spans.
set -eu
spans=8000

# Prints the row once for each of the days, with DAY and N filled in.
rows() {
  awk -v spans="$spans" -v row="$1" 'BEGIN {
    for (n = 0; n < spans; n++) {
      line = row
      gsub("DAY", sprintf("%d-%02d-10", 1500 + int(n / 12), n % 12 + 1), line)
      gsub("N", n, line)
      print line
    }
  }'
}

# Runs these rows of holds and moves in a new register, and counts the spans to be preserved.
expect_spans() {
  name=$1
  printf 'hold,action,kind,name,from,to\n%s\n' "$3" > holds.csv
  printf 'date,person,action,team\n%s\n' "${4:-}" > moves.csv
  "$PROGRAM" --register "$name" init > out
  timeout 60 "$PROGRAM" --register "$name" run \
    --inventory stores.csv --moves moves.csv --holds holds.csv > out \
    || { echo "$name: the run failed, or took over a minute"; exit 1; }
  count=$(grep '#1 preserve' out | grep -o ' to [0-9]' | wc -l)
  [ "$count" -eq "$2" ] || { echo "$name: expected $2 spans, but got $count"; exit 1; }
}

printf 'store,kind,owner\nbox,mailbox,ann\n' > stores.csv
expect_spans one-hold "$spans" "$(rows h,place,store,box,DAY,DAY)"
expect_spans many-holds "$spans" "$(rows hN,place,store,box,DAY,DAY)"
expect_spans many-lifts "$spans" "$(echo h,place,store,box,,; rows h,lift,store,box,DAY,DAY)"
expect_spans many-stays "$spans" h,place,team,t,, \
  "$(rows DAY,ann,join,t; rows DAY,ann,leave,t | sed 's/-10,/-20,/')"

# Each stay is then begun a day sooner, and is warned of, since an earlier run ends it.
{ echo date,person,action,team; rows DAY,ann,join,t | sed 's/-10,/-09,/'; } > moves.csv
timeout 60 "$PROGRAM" --register many-stays run --moves moves.csv > out
count=$(grep -c 'but an earlier run ends that stay on .*-20,' out)
[ "$count" -eq "$spans" ] || { echo "expected $spans warnings of stays, but got $count"; exit 1; }

# Closing the holds then keeps every span, in one request or in 8,000, until they're approved.
expect_kept_then_released() {
  printf 'hold,action,kind,name,from,to\n%s\n' "$2" > holds.csv
  "$PROGRAM" --register "$1" require-approval > out
  timeout 60 "$PROGRAM" --register "$1" run --holds holds.csv > out
  requests=$(grep -o ' R[0-9]*' out)
  timeout 60 "$PROGRAM" --register "$1" approve $requests --by lee > out
  count=$(grep '#2 release' out | grep -o ' to [0-9]' | wc -l)
  [ "$count" -eq "$spans" ] || { echo "$1: expected $spans released spans, but got $count"; exit 1; }
}

expect_kept_then_released one-hold h,close,,,,
expect_kept_then_released many-holds "$(rows hN,close,,,,)"

# Every span of a folder is released, while 1,000 folders inside it are held.
{ printf 'store,kind,owner\nS:,folder,outer\n'; seq -f 'S:/%.0f,folder,inner' 1000; } > stores.csv
{ echo hold,action,kind,name,from,to; rows g,place,team,outer,DAY,DAY; echo h,place,team,inner,2160-01-01,; } > holds.csv
"$PROGRAM" --register nested init > out
"$PROGRAM" --register nested run --inventory stores.csv --holds holds.csv > out
printf 'hold,action,kind,name,from,to\ng,close,,,,\n' > holds.csv
timeout 30 "$PROGRAM" --register nested run --holds holds.csv > out
count=$(grep -c ' releases S:, but keep .*: 2160-01-10 to ' out)
[ "$count" -eq 1000 ] || { echo "nested: expected 1000 warnings, but got $count"; exit 1; }
