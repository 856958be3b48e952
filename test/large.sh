#!/bin/sh
# Runs the built program, $PROGRAM, on tags with three million records, and on 200,000 small tags.
set -eu
. "$(dirname "$0")/common.sh"

# Usage: expect_sequence "SEARCH" FIRST STEP LAST
expect_sequence() {
  tagindex find $1 > found
  seq "$2" "$3" "$4" | cmp - found
}

tagindex init
seq 3000000 | tagindex add all -
seq 9000000 -3 1 | tagindex add thirds -
tagindex add few 3 1500000 2999999
expect "$(tagindex show all)" "all: tree, 3000000 records, 740 pages, 3 levels"
expect_sequence all 1 1 3000000
expect_sequence "thirds all" 3 3 3000000
expect_sequence "all few thirds" 3 1499997 1500000
expect_sequence "thirds --not all --reverse" 9000000 -3 3000003
expect_sequence "all --or thirds --after 2999997 --before 3000001" 2999998 1 3000000
expect_sequence "all thirds --reverse --limit 50" 3000000 -3 2999853
expect_sequence "all --or few thirds --not few --after 1499997 --limit 50" 1500003 3 1500150
expect "$(tagindex find all --or thirds --not few --count)" 4999997

# The pages of a search join up into its whole answer.
tagindex find all --not thirds --limit 700000 > page
while [ -s page ]; do
  cat page
  tagindex find all --not thirds --limit 700000 --after "$(tail -n 1 page)" > next
  mv next page
done > joined
seq 3000000 | awk '$1 % 3' | cmp - joined

seq 400000 | awk '{ print "+" $1, "tag" $1 % 200000 }' | tagindex batch
expect "$(tagindex show | grep -c '^tag.*: inline, 2 records$')" 200000
expect_sequence "tag77 all" 77 200000 400000
expect "$(tagindex find all $(seq -f '--not tag%g' 5000) --count)" 2990000

# A long search that finds nothing is no slower for having a small limit. Else this takes minutes.
timeout 60 "$PROGRAM" idx find all $(seq -f '--not tag%g' 20000) --not all --limit 1 > found
expect "$(cat found)" ""

# The tree shrinks through every form, and another tag then uses its pages.
seq 1 2 3000000 | tagindex remove all -
expect_sequence all 2 2 3000000
seq 1001 3000000 | tagindex remove all -
expect "$(tagindex show all)" "all: packed page, 500 records"
seq 7 1000 | tagindex remove all -
tagindex drain
expect "$(tagindex show all)" "all: inline, 3 records"
expect_sequence all 2 2 6

size=$(wc -c < idx/pages)
seq 2900000 | tagindex add again -
expect "$(wc -c < idx/pages)" "$size"

# Two million lines, of which every other one is bad, and has a report of its own.
seq 2000000 | awk '{ print "+" $1, ($1 % 2 ? "export" : "ex\tport") }' > export
expect "$(tagindex batch --skip-bad < export 2> bad)" "skipped 1000000"
reason="a tag is 1 to 1,000 bytes of UTF-8, with no control characters"
seq 2 2 2000000 | sed "s/.*/tagindex: line &: $reason/" | cmp - bad
expect_sequence export 1 2 1999999
tagindex check
