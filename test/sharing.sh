#!/bin/sh
# No command's time may grow with a team's members times its folders, however the holds name them.
# So each is run on two registers of 10,000 people, who share one folder or 5,000, and the times
# are compared.
set -eu
people=10000

awk -v people="$people" 'BEGIN {
  print "store,kind,owner" > "one.csv"
  print "store,kind,owner" > "many.csv"
  print "date,person,action,team" > "moves.csv"
  split("by-team by-name by-ten-holds", ways)
  for (way in ways) print "hold,action,kind,name,from,to" > (ways[way] ".csv")
  print "h0,place,team,everyone,2020-01-01," > "by-team.csv"
  for (p = 0; p < people; p++) {
    print "p" p "@co,mailbox,p" p > "one.csv"
    print "p" p "@co,mailbox,p" p > "many.csv"
    print 2015 + p % 9 "-01-01,p" p ",join,everyone" > "moves.csv"
    print "h0,place,person,p" p ",2020-01-01," > "by-name.csv"
    print "h" p % 10 ",place,person,p" p "," 2010 + p % 13 "-01-01," > "by-ten-holds.csv"
  }
  print "S:/all,folder,everyone\nS:/all,folder,board" > "one.csv"
  print "S:/all,folder,everyone\nS:/all,folder,board" > "many.csv"
  for (f = 1; f < 5000; f++) print "S:/all/" f ",folder,everyone" > "many.csv"
}'

# SIZE in an argument stands for the register's size.
holds() {
  limit=$1
  size=$2
  shift 2
  timeout "$limit" "$PROGRAM" --register "$way-$size" $(echo "$@" | sed "s/SIZE/$size/") > out
}

compare() {
  start=$(date +%s%N)
  holds 60 one "$@"
  seconds=$((($(date +%s%N) - start) * 5 / 1000000000 + 5))
  holds "$seconds" many "$@" \
    || { echo "$way: with many folders, $* failed or took over $seconds seconds"; exit 1; }
}

for way in by-team by-name by-ten-holds; do
  sed 's/,place,/,lift,/' "$way.csv" > lift.csv
  compare init
  compare require-approval
  compare run --inventory SIZE.csv --moves moves.csv --holds "$way.csv"
  compare run --chase-after 0
  compare pending
  compare confirm 1
  compare explain S:/all
  compare drop-owner S:/all board
  compare run --holds lift.csv
  requests=$(grep -o ' R[0-9]*' out)
  compare requests
  compare approve $requests --by lee
  compare explain
done
