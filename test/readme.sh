#!/bin/sh
# README.md's examples print what it shows, with no files but those that they write.
set -eu

readme=$(dirname "$0")/../README.md

# Prints the contents of README.md's code blocks in that language.
blocks() {
  awk -v fence="\`\`\`$1" '/^```/ { inside = $0 == fence; next } inside' "$readme"
}

blocks sh > examples
blocks text > expected
test -s expected

mkdir tmp
ln -s "$PROGRAM" tmp/fiddle
sh -e examples > printed
diff expected printed
