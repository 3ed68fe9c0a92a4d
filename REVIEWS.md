# Reviews

## 2027-01-07, at 08360e4
Two small bugs, both in reading input. Scores, rankings and passages were always right.

### Bugs
**1. A tune that's set aside is searched and shown, if two saved files are joined.** Each file
starts with a byte order mark, as some editors save them.

    printf '\357\273\277Kesh: G A B A B d\n' > jigs.txt
    printf '\357\273\277# Old version: A F# D F# A B\nJoy: A F# D F# A d\n' > reels.txt
    cat jigs.txt reels.txt | fiddle find --tunes /dev/stdin "A F# D F# A B"

- Right: `Joy` comes first and `Old version` isn't listed, as when reels.txt is searched alone. The
  line is a comment in any editor, and rule 9 says that nothing in one is searched or shown.
  Refusing the mark by name would do too, as for two joined ABC books.
- Seen: exit code 0, no warning, and `1. # Old version` with 10 of 10, above `Joy`. The same happens
  in a file. If the second file starts with `# Reels` instead, the whole is refused with "line 2:
  expected a title, a colon and then notes", which doesn't mention the unseen mark.

**2. An ending's number that's wrapped onto the next line is dropped, and the tune is played
wrong.**

    printf 'X:1\nK:C\n|:AB|\n1 c:|\n2 d|\n' > book.abc
    fiddle tunes --abc book.abc

- Right: exit code 2. NOTES.md says that an ending's number comes straight after its bar line, and
  that "any other number that follows a bar line is refused", as `|:AB| 1 c:|2 d|` is. Read as
  endings, the tune would be `A B c A B d`.
- Seen: exit code 0, no warning, and `A B c A B c d`, with the first ending played twice. The same
  happens if the line ends in `|\`, and for `|:AB|"G"1 c:|2 d|`.

### For the owner to decide
Each of these follows README.md or NOTES.md, but gives a wrong answer with no warning.
- **A comment before the colon can be searched and shown,** against rule 9.
  `Joy  # like Kesh (no. 12): D F# A d` is listed with all of that as its title, and so is
  `Joy (no. 1) # was (hornpipe): D F# A d`. This is the price of NOTES.md's first open question.
- **A stray sharp loses the rest of its tune.** `Joy: D F # A d` is searched as `D F`. This is the
  second open question.
- **Lines that end in a carriage return alone lose tunes.** A file of 20,000 that starts with
  `# Reels` is all one comment, and gives "no tune has any of those intervals". An ABC book with
  such lines and a `%abc` heading is skipped whole if it's joined to another after a blank line.
- **A tie next to an ending joins the written notes, and not the played ones.** `|:dB|1 cd-:|2 de|]`
  gives `d B c d d B e`, where a fiddler plays `d B c d B d e`. In `|:A^c-|1 cd:|2 ce|]`, the second
  ending gets a C natural where the C sharp should be held.
- **Some slips in ABC hide notes,** against rule 6. Two unclosed chord names, as in
  `"G GAB|cde|"D7 fga|`, give `D f g a`. `AB!cd::ef!` gives `A B`. A line of music with a colon for
  its first bar line, as in `d:BAG|`, is ignored as a field, and `H` typed for `G` as a mark.

### What was tried, and was right
- About 3,000 random files of up to 4,000 tunes, each searched twice and compared with a separate
  plain alignment, with every printed passage added up again. They had ties, repeated tunes, the
  ends of the piano, fragments of 2 to 1,100 notes, comments, CRLF, pipes, and one to four cores.
- 20,000 random ABC tunes against a separate model of keys, accidentals, ties and repeats, 400,000
  garbled ones for panics, and 4,000 books with odd titles against their printed lines.
- A file that's replaced, appended to or rewritten during 1,800 searches. Each answer was right for
  a version of the file, though one that's rewritten in place is often caught empty, and matches
  nothing.
- A link, a named pipe, a slow pipe, a folder, a file cut short, closed input and output, the
  largest `--top` and `--seed`, and the demo for 400 seeds.
- Three million tunes, a comment of 50 MB, a fragment of 20,000 notes, and all the invented notes as
  one tune. The slowest was 16 seconds, for 200 notes against that tune, which README.md warns of.
- README.md's advice on length: with one slip, 8 notes put their tune in the top five 20% of the
  time, 12 notes 95% and 16 notes 100%, in 300 tries each.
