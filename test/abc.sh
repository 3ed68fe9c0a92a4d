#!/bin/sh
# Writes the 20,000 invented tunes as an ABC book, and searches it in a file and in a pipe.
set -eu
. "$(dirname "$0")/helpers.sh"

"$PROGRAM" tunes > tunes

# Each note gets its own accidental, which overrides the signature and the bar's earlier ones.
sed 's/.*://; s/ \([A-Ga-g]\)#/ ^\1/g; s/ \([A-Ga-g]\)b/ _\1/g; s/ \([A-Ga-g]\)/ =\1/g' tunes |
  awk '{ printf "X:%d\nT:Tune\nK:Eb\n%s|]\n\n", NR, $0 }' > book
awk -F : '{ printf "Tune (no. %d):%s\n", NR, $2 }' tunes > expected
"$PROGRAM" tunes --abc book | cmp - expected

notes=$(tail -n 1 tunes | cut -d : -f 2 | cut -d ' ' -f 11-40)
"$PROGRAM" find --tunes expected "$notes" > listed
test "$(head -n 1 listed)" = "1. Tune (no. 20000)"
"$PROGRAM" find --abc book "$notes" | diff listed -
cat book | "$PROGRAM" find --abc /dev/stdin "$notes" | diff listed -

# Every bad tune is named, however many there are.
sed 's/|]$/#/' book > misprint
expect_refusal find --abc misprint "$notes"
test "$(grep -c '^fiddle: misprint: line [0-9]*: "#"' err)" -eq 20000

expect_lost_output tunes --abc book
