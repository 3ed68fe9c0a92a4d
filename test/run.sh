#!/bin/sh
# Tries the built program, $PROGRAM, on all of the invented tunes. It runs in an empty folder.
set -eu
. "$(dirname "$0")/helpers.sh"

"$PROGRAM" tunes > tunes
test "$(wc -l < tunes)" -eq 20000

# Some bars of a tune lead back to it, whether the tunes are invented or read from a file.
line=$(sed -n 12345p tunes)
notes=$(echo "${line#*: }" | cut -d ' ' -f 11-40)
"$PROGRAM" find "$notes" > invented
"$PROGRAM" find --tunes tunes "$notes" > read
diff invented read
cat tunes | "$PROGRAM" find --tunes /dev/stdin "$notes" | diff invented -
test "$(head -n 1 invented)" = "1. ${line%%:*}"

# One mistyped note refuses the file, whichever core meets it, though its tune wouldn't be listed.
for number in 1 9876 20000; do
  sed "${number}s/: /: D H /" tunes > misprint
  expect_refusal find --tunes misprint "$notes"
  grep -qx "fiddle: misprint: line $number: note 2, \"H\", isn't a note" err
done

"$PROGRAM" tunes --seed 2 > others
if cmp -s tunes others; then echo "--seed was ignored"; exit 1; fi
"$PROGRAM" find --seed 2 "$notes" > invented
"$PROGRAM" find --tunes others "$notes" | diff invented -

# The demo's fragments are ornamented, misremembered and in other keys, and are still found.
"$PROGRAM" demo > demo
tail -n 1 demo | grep -x 'Of 36 fragments, 36 put their own tune first, and 36 had it in the top 5.'
"$PROGRAM" demo --seed 2 > other_demo
if cmp -s demo other_demo; then echo "the demo ignored --seed"; exit 1; fi

expect_lost_output find "$notes"
grep -q 'the output is incomplete' err
