# Notes

## Rules that must always hold
1. A tune's score is exactly what a plain alignment against that one tune gives, however long my
   fragment is and whichever tunes are scored beside it.
2. Playing my fragment in another key, or writing it in one with `--key`, never changes the ranking.
3. The passage that I'm shown really earns the score that's reported.
4. Every tune in the collection is searched, however many there are. No tune that's left off my list
   scores more than one that's on it, and the best comes first.
5. An added ornament or a forgotten note costs me only a little.
6. A note that I mistype is refused, and never skipped or read as some other note, in ABC too,
   outside the limits that README.md gives.
7. A fragment on standard input gets the same answer with one byte order mark at its start as
   without. Any other such mark among notes is refused, and is quoted as `\xef\xbb\xbf`.
8. Searching an ABC book gives exactly what searching its printed "Title: notes" lines gives.
9. Nothing in a comment is ever searched or shown in a result.
10. The line number in a message counts comment lines too, so it's the one that my editor shows.
11. Every collection that I name is searched, or I'm refused, outside README.md's limits.
12. Joining files of tunes that each end in a line feed gives the tunes of each, in order.

## Other rules that a user would notice
- A fragment needs at least two notes, and a note has to be on a piano (`A,,,,` to `c'''`).
- Five tunes are listed, unless `--top` says otherwise. `--seed` can't be used with `--tunes`.
- If `--top`, `--seed` or `--key` is repeated, the last one counts.
- In a file of tunes, a title ends at its line's first colon, and blank lines are skipped. One bad
  line refuses the whole file. A tune with fewer than two notes is accepted, and never matches.
- A comment has to be UTF-8, like the rest of its file. A `#` straight after a colon or a bar line
  doesn't start one, and is refused as a note.
- A word that's spelled as a note but is off the piano doesn't make a comment, so `A B # c''''` is
  refused. Only spaces, tabs, carriage returns and bar lines part a comment's words, as with notes.
- If a file of tunes is edited during a search, it's read again, and is refused if it keeps changing.
  An edit that keeps the file's size and time is only noticed if it moves a listed tune, spoils its
  line or changes its score.
- If several passages of a tune earn its score, the one that's shown starts earliest in the
  fragment, and then in the tune.
- Passages are shown in each melody's own key. Black keys are always spelled C#, Eb, F#, G# and Bb.
- A seed always gives the same tunes and fragments. The default is 1.

### ABC
README.md has the notation. These are the cases that it leaves open.
- `K:AM` is A minor.
- A rest doesn't break a tie, so `A-zA` is one note. A note that's tied into a repeat isn't heard
  again, so `A-|:AB:|` is played `A B B`.
- A line of spaces is blank, and music after it is text between tunes. A `K:` line outside a tune is
  refused even in the book's heading, and is named even if the book has no tunes.
- A tune whose first `T:` is empty is `Untitled`. A tune may have no notes, and then needs no `K:`.
- A title and its `X:` value have to be UTF-8, but text that's ignored needn't be.
- `tunes` prints a title's control characters and byte order marks as they are. `find` replaces the
  control characters, and leaves out the marks that start the printed line, as rule 8 needs.
- A book may start with one byte order mark. An `X:` line is refused if another comes before it, as
  in two books that were joined, or if it ends in a carriage return alone. Either would lose a tune.
- In a field, a quote that's never closed is plain text, and doesn't hide a comment.
- Only spaces and other fields may come before the first `K:`, which may be inline.
- A chord needs a note, and all of its notes have to be on the piano. Their accidentals all last for
  the bar. A tie inside a chord only counts if it's on the highest note.
- Grace notes have to be spelled as notes, but may be off the piano.
- A bar line between two `!`s is refused, and so is a `[` inside an inline field. Notes would be
  skipped otherwise, as in a book that uses `!` to break lines.
- An ending's number comes straight after `|`, `|]` or `[`. One that follows a bar line and spaces
  is refused, as in `| 1`, and so are `|:1`, `|1-2` and `::|`.
- A tuplet may leave out its later numbers, as in `(3::2`. So `(3::` is a tuplet, and not a repeat.
- Repeats don't nest: a `|:` replaces one that's still open. One that's never closed is played once.
- A fragment with `--key` may have fields, comments and repeats. Blank lines and `X:` don't end it.
