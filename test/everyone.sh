#!/bin/sh
# README.md's largest company: 100,000 people who share 500 folders, with approval on, and one hold
# that names each of them. Every command should take a few seconds.
set -eu
. "$(dirname "$0")/helpers.sh"
people=100000
folders=500
stores=$((people + folders))

awk -v people="$people" -v folders="$folders" 'BEGIN {
  print "store,kind,owner" > "stores.csv"
  print "date,person,action,team" > "moves.csv"
  print "hold,action,kind,name,from,to" > "place.csv"
  print "hold,action,kind,name,from,to\nh,close,,,," > "close.csv"
  for (p = 0; p < people; p++) {
    print "p" p "@co,mailbox,p" p > "stores.csv"
    print "2015-01-01,p" p ",join,everyone" > "moves.csv"
    print "h,place,person,p" p ",2020-01-01," > "place.csv"
  }
  for (f = 0; f < folders; f++) print "S:/all/" f ",folder,everyone" > "stores.csv"
}'

holds() { holds_within 30 "$@"; }
holds init
holds require-approval
holds run --inventory stores.csv --moves moves.csv --holds place.csv
expect_count ' preserve .*: 2020-01-01 onward (for h)$' "$stores"
holds confirm $(seq "$stores")
expect_count ' preserve ' "$stores"
holds run
expect_count '#' 0
holds run --holds close.csv
expect_count ' R1 h (closed)' 1
holds approve R1 --by lee
expect_count ' release .*: 2020-01-01 onward$' "$stores"
holds confirm $(seq $((stores + 1)) $((stores * 2)))
expect_count ' release ' "$stores"
holds run
expect_count '#' 0
