#!/bin/sh
# Tries the built program, $PROGRAM, in an empty folder.
set -eu
. "$(dirname "$0")/common.sh"

tagindex init
tagindex add red 7 3 12
seq 1 2 99999 | tagindex add odd -
expect "$(tagindex find red odd | paste -s -d " ")" "3 7"

# The search prints more than a pipe holds, into a change to the same index.
tagindex find odd | tagindex add copy -
expect "$(tagindex find copy | cksum)" "$(seq 1 2 99999 | cksum)"
tagindex find copy --not red --reverse | tagindex remove copy -
expect "$(tagindex find copy | paste -s -d " ")" "3 7"

code=0
tagindex add "$(printf '\377')" 1 2> /dev/null || code=$?
expect "$code" 2

code=0
printf '100\n20' | tagindex add cut - 2> /dev/null || code=$?
expect "$code: $(tagindex find cut)" "2: "

# Output that a full disk loses is a failure of the disk.
if [ -c /dev/full ]; then
  for command in "find red" "find red --count" show check; do
    code=0
    tagindex $command > /dev/full 2> /dev/null || code=$?
    expect "$command: $code" "$command: 1"
  done

  # A line is only skipped if its report can be written.
  code=0
  printf '+1 lost\nbad\n' | tagindex batch --skip-bad > count 2> /dev/full || code=$?
  expect "$code: $(cat count)$(tagindex find lost)" "1: "

  code=0
  tagindex batch --skip-bad < /dev/null > /dev/full 2> /dev/null || code=$?
  expect "$code" 1
fi
