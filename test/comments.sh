#!/bin/sh
# Comments on all 20,000 tunes change no answer, in a file or in a pipe.
set -eu
. "$(dirname "$0")/helpers.sh"

"$PROGRAM" tunes > tunes
notes=$(tail -n 1 tunes | cut -d : -f 2 | cut -d ' ' -f 11-40)
"$PROGRAM" find --tunes tunes "$notes" > expected

# Each comment has the fragment in it, and would be listed if it were searched.
{
  printf '\357\273\277'
  awk -v notes="$notes" '{ printf "#Old: %s\r\n%s\t# %s again\r\n", notes, $0, notes }' tunes
  printf '# the end'
} > book
"$PROGRAM" find --tunes book "$notes" | diff expected -
cat book | "$PROGRAM" find --tunes /dev/stdin "$notes" | diff expected -

# Nor does a byte order mark on every line, as if each had been a file of its own.
LC_ALL=C sed "s/^/$(printf '\357\273\277')/" book > joined
"$PROGRAM" find --tunes joined "$notes" | diff expected -
cat joined | "$PROGRAM" find --tunes /dev/stdin "$notes" | diff expected -

sed '40000s/: /: D H /' book > misprint
expect_refusal find --tunes misprint "$notes"
grep -qx "fiddle: misprint: line 40000: note 2, \"H\", isn't a note" err

# Without its one word that isn't a note, a comment is a stray sharp.
sed '39998s/ again//' book > misprint
expect_refusal find --tunes misprint "$notes"
grep -q "^fiddle: misprint: line 39998: a sharp goes straight after its letter" err
