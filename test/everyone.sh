#!/bin/sh
# README.md's largest company: 100,000 people who share 500 folders, with approval on, and one hold
# that names each of them. Every command should take a few seconds.
set -eu
people=100000
folders=500
stores=$((people + folders))

awk -v people="$people" -v folders="$folders" 'BEGIN {
  print "store,kind,owner" > "stores.csv"
  print "date,person,action,team" > "moves.csv"
  print "hold,action,kind,name,from,to" > "place.csv"
  print "hold,action,kind,name,from,to\nh,close,,,," > "close.csv"
  for (p = 0; p < people; p++) {
    print "p" p "@co,mailbox,p" p > "stores.csv"
    print "2015-01-01,p" p ",join,everyone" > "moves.csv"
    print "h,place,person,p" p ",2020-01-01," > "place.csv"
  }
  for (f = 0; f < folders; f++) print "S:/all/" f ",folder,everyone" > "stores.csv"
}'

# Runs a command, and checks how many lines of its output match the pattern.
expect_lines() {
  expected=$1
  pattern=$2
  shift 2
  timeout 30 "$PROGRAM" "$@" > out || { echo "$1 failed, or took over 30 seconds"; exit 1; }
  count=$(grep -c -- "$pattern" out || true)
  [ "$count" = "$expected" ] || { echo "$1: expected $expected of '$pattern', but got $count"; exit 1; }
}

"$PROGRAM" init > out
"$PROGRAM" require-approval > out
expect_lines "$stores" ' preserve .*: 2020-01-01 onward (for h)$' \
  run --inventory stores.csv --moves moves.csv --holds place.csv
expect_lines "$stores" ' preserve ' confirm $(seq "$stores")
expect_lines 0 '#' run
expect_lines 1 ' R1 h (closed)' run --holds close.csv
expect_lines "$stores" ' release .*: 2020-01-01 onward$' approve R1 --by lee
expect_lines "$stores" ' release ' confirm $(seq $((stores + 1)) $((stores * 2)))
expect_lines 0 '#' run
