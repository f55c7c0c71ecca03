#!/bin/sh
# Runs a large company through every command: 20,000 people who each change team once, 22,000
# stores and 500 overlapping holds. Set PEOPLE to try another size.
set -eu
. "$(dirname "$0")/helpers.sh"
people=${PEOPLE:-20000}
teams=$((people / 20))
holds=$((teams / 2))

awk -v people="$people" -v teams="$teams" -v holds="$holds" 'BEGIN {
  print "store,kind,owner" > "stores.csv"
  print "date,person,action,team" > "moves.csv"
  print "hold,action,kind,name,from,to" > "place.csv"
  print "hold,action,kind,name,from,to" > "close.csv"
  for (p = 0; p < people; p++) {
    print "p" p "@co,mailbox,p" p > "stores.csv"
    print "2015-01-01,p" p ",join,everyone" > "moves.csv"
    print "2015-01-01,p" p ",join,t" p % teams > "moves.csv"
    print 2016 + p % 9 "-06-30,p" p ",leave,t" p % teams > "moves.csv"
    print 2016 + p % 9 "-07-01,p" p ",join,t" (p * 7 + 1) % teams > "moves.csv"
  }
  for (t = 0; t < teams; t++) {
    print "S:/t" t ",folder,t" t > "stores.csv"
    print "S:/shared" t ",folder," (t % 10 ? "t" t : "everyone") > "stores.csv"
  }
  for (h = 0; h < holds; h++) {
    for (t = 0; t < 4; t++) print "h" h ",place,team,t" (h * 2 + t) % teams ",2015-01-01," > "place.csv"
    for (p = 0; p < 10; p++) print "h" h ",place,person,p" h * 10 + p ",2020-01-01," > "place.csv"
    print "h" h ",close,,,," > "close.csv"
  }
}'

stores=$((people + teams * 2))
"$PROGRAM" init > out
"$PROGRAM" --today 2027-01-01 run --inventory stores.csv --moves moves.csv --holds place.csv > out
expect_count ' preserve ' "$stores"
"$PROGRAM" --today 2027-01-08 run > out
expect_count 'issued 2027-01-01' "$stores"
seq "$stores" | xargs "$PROGRAM" confirm > out
"$PROGRAM" explain > out
expect_count ', confirmed ' "$stores"
"$PROGRAM" run --holds close.csv > out
expect_count ' preserve ' 0
"$PROGRAM" pending > out
expect_count ' release ' "$stores"

# In a second register, nobody has joined any team. Every folder is then spelled another way, and
# every preserve is replaced.
sed 's|^S:/|s:/|' stores.csv > respelled.csv
sed 's/,place,/,lift,/; s/,$/,2021-12-31/' place.csv > lift.csv
"$PROGRAM" --register other init > out
"$PROGRAM" --register other --today 2027-01-01 run --inventory stores.csv --holds place.csv > out
preserves=$(count_lines ' preserve ')
[ "$preserves" -gt 0 ]
"$PROGRAM" --register other --today 2027-01-08 run --inventory respelled.csv --holds lift.csv > out
expect_count 'first asked 2027-01-01' "$preserves"
expect_count ' is listed for team ' $((teams * 2))
expect_count ' is taken to be ' $((teams * 2))

# In a third, releases need approval. Every hold is closed at once, opened again by way of
# correction, closed again and approved.
lawyers() { holds_within $((people / 500 + 20)) --register lawyers --today 2027-01-01 "$@"; }
lawyers init
lawyers require-approval
lawyers run --inventory stores.csv --moves moves.csv --holds place.csv
lawyers run --holds close.csv
expect_count '#' 0
expect_count ' (closed), ' "$holds"
lawyers run --holds place.csv
expect_count '#' 0
expect_count ' (closed), ' 0
lawyers run --holds close.csv
lawyers pending
expect_count ' preserve .* (for h' "$stores"
lawyers requests
expect_count '^R' "$holds"
kept=$(count_lines '^  ')
[ "$kept" -gt 0 ]
lawyers approve $(seq -f 'R%.0f' $((holds + 1)) $((holds * 2))) --by lee
expect_count ' by lee' "$holds"
expect_count ' release ' "$stores"
lawyers explain
expect_count ' by lee: ' "$kept"

# Every hold is opened again, and reaches S:/shared0 through its owner, everyone, which is a mistake.
printf 'store,kind,owner\nS:/shared0,folder,board\n' > corrected.csv
lawyers run --inventory corrected.csv --holds place.csv
lawyers drop-owner S:/shared0 everyone
expect_count ' (dropped), ' "$holds"
expect_count '^No new instructions' 1
lawyers approve $(grep -o ' R[0-9]*' out) --by lee
expect_count ' (dropped), .* by lee' "$holds"
lawyers explain S:/shared0
expect_count 'to be preserved: nothing' 1
