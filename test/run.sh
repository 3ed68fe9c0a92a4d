#!/bin/sh
# Tries the built program, $PROGRAM, on all of the invented tunes. It runs in an empty folder.
set -eu

"$PROGRAM" tunes > tunes
test "$(wc -l < tunes)" -eq 20000

# Some bars of a tune lead back to it, whether the tunes are invented or read from a file.
line=$(sed -n 12345p tunes)
notes=$(echo "${line#*: }" | cut -d ' ' -f 11-40)
"$PROGRAM" find "$notes" > invented
"$PROGRAM" find --tunes tunes "$notes" > read
diff invented read
cat tunes | "$PROGRAM" find --tunes /dev/stdin "$notes" | diff invented -
test "$(head -n 1 invented)" = "1. ${line%%:*}"

"$PROGRAM" tunes --seed 2 > others
if cmp -s tunes others; then echo "--seed was ignored"; exit 1; fi

# The demo's fragments are ornamented, misremembered and in other keys, and are still found.
"$PROGRAM" demo > demo
tail -n 1 demo | grep -x 'Of 36 fragments, 36 put their own tune first, and 36 had it in the top 5.'

code=0
"$PROGRAM" find "$notes" > /dev/full 2> err || code=$?
test "$code" -eq 3
grep -q 'the output is incomplete' err
