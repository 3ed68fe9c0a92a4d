#!/bin/sh
# Help that can't be written is reported just as the demo's output is.
set -eu
. "$(dirname "$0")/helpers.sh"

"$PROGRAM" demo > /dev/full 2> expected || true
grep -q 'the output is incomplete' expected

for request in --help -h help "help find" "find --help" "find D E -h" "demo --help" "tunes -h"; do
  "$PROGRAM" $request > out
  grep -q '^usage: fiddle' out

  expect_lost_output $request
  cmp err expected
done
