#!/bin/sh
# A search reaches the end of the invented tunes, and of a file that has over a thousand parts.
set -eu

cat > expected <<END
1. The Nimble Widow of Sligo (polka)
   scores 38 of 38, for your notes 1-20 and its notes 1-20

   yours  d  Bb A  F  D  E  D  D  G  A  A  F  D  E  d  Bb A  F  D  E
   tune   d  Bb A  F  D  E  D  D  G  A  A  F  D  E  d  Bb A  F  D  E
   points    +2 +2 +2 +2 +2 +2 +2 +2 +2 +2 +2 +2 +2 +2 +2 +2 +2 +2 +2
END
"$PROGRAM" find --top 1 "d Bb A F D E D D G A A F D E d Bb A F D E" > out
diff expected out
"$PROGRAM" find --key Dm --top 1 "dBAF DEDD|GAAF DEdB|AFDE" | diff expected -

"$PROGRAM" find --top 1 "f# d c# A F# G# F# F# B c# c# A F# G# f# d c# A F# G#" > out
sed '4s/yours.*/yours  f# d  c# A  F# G# F# F# B  c# c# A  F# G# f# d  c# A  F# G#/' expected |
  diff - out

"$PROGRAM" tunes > tunes
cat tunes tunes tunes tunes > book
echo "Last: C, c' C, c' C," >> book
"$PROGRAM" find --tunes book "C, c' C, c' C," > out
test "$(head -n 1 out)" = "1. Last"
sed -n 2p out | grep -q 'scores 8 of 8,'
