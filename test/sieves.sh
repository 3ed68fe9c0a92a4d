#!/bin/sh
# A short list, which uses the sieves and the shared bar, is the start of the whole one, which
# doesn't. These are real cores, and there are enough tunes for each to fill its belt.
set -eu

"$PROGRAM" tunes | sed -n 1,4000p > tunes

# The longer fragments run on from the end of one tune into the next, so they match more loosely.
sed -n '3777,3780s/.*: //p' tunes | tr ' ' '\n' | tail -n +101 > notes
for size in 12 40 200; do
  head -n "$size" notes > fragment

  # The program checks each listed tune's score against an alignment with that tune alone.
  "$PROGRAM" find --tunes tunes --top 4000 < fragment > all
  test "$(grep -c '^   scores' all)" -eq 4000
  for top in 1 5 50; do
    sed "/^$((top + 1))\. /,\$d" all | sed '$d' > expected
    for cores in 1 4; do
      STET_CORES=$cores "$PROGRAM" find --tunes tunes --top "$top" < fragment | cmp - expected
    done
  done
done

# In another key, only the row of the fragment's own notes changes.
"$PROGRAM" find --tunes tunes "G F e c c A G F G A A c d B G F" | grep -v '^   yours' > lower
"$PROGRAM" find --tunes tunes "A G f# d d B A G A B B d e c# A G" | grep -v '^   yours' > higher
test "$(grep -c '^   scores' lower)" -eq 5
cmp lower higher
