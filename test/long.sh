#!/bin/sh
# Looks up a fragment of about 100,000 notes, which has the whole of one tune in it.
set -eu

"$PROGRAM" tunes > tunes
sed -n 1,40p tunes > book
sed -n '40,540s/.*: //p' tunes > fragment
line=$(sed -n 40p tunes)
size=$(echo "${line#*: }" | wc -w)

# The program checks each listed tune's score against an alignment with that tune alone.
"$PROGRAM" find --tunes book --top 40 < fragment > out
test "$(grep -c '^   scores' out)" -eq 40
test "$(head -n 1 out)" = "1. ${line%%:*}"
sed -n 2p out | grep "scores $((2 * (size - 1))) of .* your notes 1-$size and its notes 1-$size\$"
