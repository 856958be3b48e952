#!/bin/sh
# Tries the built program, $PROGRAM, in an empty folder.
set -eu

expect() {
  [ "$1" = "$2" ] || { echo "expected '$2', but got '$1'"; exit 1; }
}

"$PROGRAM" idx init
"$PROGRAM" idx add red 7 3 12
seq 1 2 99999 | "$PROGRAM" idx add odd -
expect "$("$PROGRAM" idx find red odd | paste -s -d " ")" "3 7"

# The search prints more than a pipe holds, into a change to the same index.
"$PROGRAM" idx find odd | "$PROGRAM" idx add copy -
expect "$("$PROGRAM" idx find copy | cksum)" "$(seq 1 2 99999 | cksum)"
"$PROGRAM" idx find copy --not red --reverse | "$PROGRAM" idx remove copy -
expect "$("$PROGRAM" idx find copy | paste -s -d " ")" "3 7"

code=0
"$PROGRAM" idx add "$(printf '\377')" 1 2> /dev/null || code=$?
expect "$code" 2

code=0
printf '100\n20' | "$PROGRAM" idx add cut - 2> /dev/null || code=$?
expect "$code: $("$PROGRAM" idx find cut)" "2: "

# Output that a full disk loses is a failure of the disk.
if [ -c /dev/full ]; then
  for command in "find red" "find red --count" show check; do
    code=0
    "$PROGRAM" idx $command > /dev/full 2> /dev/null || code=$?
    expect "$command: $code" "$command: 1"
  done

  # A line is only skipped if its report can be written.
  code=0
  printf '+1 lost\nbad\n' | "$PROGRAM" idx batch --skip-bad > count 2> /dev/full || code=$?
  expect "$code: $(cat count)$("$PROGRAM" idx find lost)" "1: "

  code=0
  "$PROGRAM" idx batch --skip-bad < /dev/null > /dev/full 2> /dev/null || code=$?
  expect "$code" 1
fi
