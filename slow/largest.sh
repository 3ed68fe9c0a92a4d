#!/bin/sh
# Tries the largest inputs on an optimized build, which uses the real vector instructions. It takes
# a few minutes. Usage: slow/largest.sh PROGRAM
set -eu

program=$1
dir=$(mktemp -d)
trap 'rm -r "$dir"' EXIT
"$program" tunes > "$dir/tunes"
sed 's/.*: //' "$dir/tunes" | tr ' ' '\n' > "$dir/notes"

echo "Every tune scores the same by itself, which the program checks as it lists them."
echo "A short list, which uses the sieves, is the start of the whole one, which doesn't."
for size in 12 30 64 127 129 400 1000; do
  head -n "$size" "$dir/notes" > "$dir/fragment"
  "$program" find --top 20000 < "$dir/fragment" > "$dir/out"
  test "$(grep -c '^   scores' "$dir/out")" -eq 20000
  for top in 1 5 50; do
    "$program" find --tunes "$dir/tunes" --top "$top" < "$dir/fragment" > "$dir/short"
    sed "/^$((top + 1))\. /,\$d" "$dir/out" | sed '$d' | cmp - "$dir/short"
  done
done

echo "A score that's too large for 16 bits is exact, and so are those beside it."
head -n 33000 "$dir/notes" > "$dir/fragment"
{
  echo "The Marathon: $(tr '\n' ' ' < "$dir/fragment")"
  head -n 31 "$dir/tunes"
} > "$dir/book"
"$program" find --tunes "$dir/book" --top 32 < "$dir/fragment" > "$dir/out"
sed -n 2p "$dir/out" | grep -q 'scores 65998 of 65998'
test "$(grep -c '^   scores' "$dir/out")" -eq 32

echo "A fragment of a million notes is looked up in all of the tunes."
head -n 1000000 "$dir/notes" | "$program" find > "$dir/out"
test "$(grep -c '^   scores' "$dir/out")" -eq 5
