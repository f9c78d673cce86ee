#!/bin/sh
# Runs each command of the built program, $PROGRAM, in an empty folder.
set -eu

# Checks what a command prints, and that it succeeds.
expect_prints() {
  expected=$1
  shift
  got=$("$PROGRAM" "$@")
  [ "$got" = "$expected" ] || { echo "$*: expected '$expected', but got '$got'"; exit 1; }
}

echo 'Called to order. Budget approved.' > january.txt
expect_prints 'saved meeting 1: 5 words' town append 1 january.txt
echo 'No quorum.' | expect_prints 'saved meeting 2: 2 words' town append 2 -
echo 'Called to order.' | expect_prints 'saved meeting 1: 3 words (was 5)' town correct 1 -
expect_prints '3 words through meeting 1' town total 1
expect_prints '5 words through meeting 2' town total
expect_prints 'Called to order.' town show 1

rm town/counts
expect_prints '5 words through meeting 2' town total
expect_prints 'ok: 5 words in 2 meetings' town check
expect_prints 'salvaged 2 meetings: 5 words' town salvage rescued/town
expect_prints 'ok: 5 words in 2 meetings' rescued/town check
