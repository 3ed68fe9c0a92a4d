# Notes

## Rules that must always hold
1. A tune's score is exactly what a plain alignment against that one tune gives, however long my
   fragment is and whichever tunes are scored beside it.
2. Playing my fragment in another key, or writing it in one with `--key`, never changes the ranking.
3. The passage that I'm shown really earns the score that's reported.
4. Every tune in the collection is searched, however many there are. No tune that's left off my list
   scores more than one that's on it, and the best comes first.
5. An added ornament or a forgotten note costs me only a little.
6. A note that I mistype is refused, and never skipped or read as some other note, in ABC too,
   outside the limits that README.md gives.
7. A fragment on standard input gets the same answer with one byte order mark at its start as
   without. Any other such mark among notes is refused, and is quoted as `\xef\xbb\xbf`.
8. Searching an ABC book gives exactly what searching its printed "Title: notes" lines gives.
9. Nothing in a comment is ever searched or shown in a result.
10. The line number in a message counts comment lines too, so it's the one that my editor shows.
11. Every collection that I name is searched, or I'm refused, outside README.md's limits.
12. Joining files of tunes that each end in a line feed gives the tunes of each, in order.

## Other rules that a user would notice
- A fragment needs at least two notes, and a note has to be on a piano (`A,,,,` to `c'''`).
- Five tunes are listed, unless `--top` says otherwise.
- Only one of `--tunes`, `--abc` and `--seed` may be given.
- If `--top`, `--seed` or `--key` is repeated, the last one counts.
- If several passages of a tune earn its score, the one that's shown starts earliest in the
  fragment, and then in the tune.
- Passages are shown in each melody's own key. Black keys are always spelled C#, Eb, F#, G# and Bb.
- A seed always gives the same tunes and fragments. The default is 1.

### Files of tunes
- A title ends at its line's first colon. Blank lines are skipped, and so are byte order marks at
  the start of any line. One bad line refuses the whole file.
- A tune with fewer than two notes is accepted, and never matches.
- A comment has to be UTF-8, like the rest of its file. A `#` straight after a colon or a bar line
  doesn't start one, and is refused as a note. A fragment can't have these comments.
- A comment after a colon needs its word that isn't a note before any next `#` that follows a space
  or a tab. A note that's off the piano doesn't count, so `A B # c''''` is refused. Only spaces,
  tabs, carriage returns and bar lines part its words. A comment on its own line may hold anything.
- A `#` inside a title that's shaped like an ABC book's, such as `Reel #2 (no. 7)`, doesn't start a
  comment. If such a title starts with `#`, `tunes` prints a backslash before it, as in
  `\#9 Reel (no. 4)`, which `find` doesn't show.
- If a file is edited during a search, it's read again, and is refused if it keeps changing.
  An edit that keeps the file's size and time is only noticed if it moves a listed tune, spoils its
  line or changes its score.

### ABC
README.md has the notation. These are the cases that it leaves open.

**Books and titles**
- A book may start with one byte order mark. An `X:` line is refused if another comes before it, as
  in two books that were joined, or if it ends in a carriage return alone. Either would lose a tune.
- A line of spaces is blank, and music after it is text between tunes. Outside a tune, even in the
  book's heading, each line that starts with `K:` after any spaces or tabs is refused and named,
  since its tune's `X:` may be missing. A book with no tunes is refused too.
- A title is made from the first `T:` and the `X:`, with semicolons for colons. It's `Untitled` if
  that `T:` is missing or empty. A tune may have no notes, and then needs no `K:`.
- A title and its `X:` value have to be UTF-8, but text that's ignored needn't be.
- `tunes` prints a title's control characters and byte order marks as they are. `find` replaces the
  control characters, and leaves out the marks that start the printed line, as rule 8 needs.
- A `%` inside quotes doesn't start a comment. In a field, a quote that's never closed is plain
  text, and doesn't hide one.
- A fragment with `--key` may have fields, comments and repeats. Blank lines and `X:` don't end it.

**Fields and keys**
- A field is a line that starts with a letter and a colon, followed by neither `|` nor `:`, or is
  inline, like `[K:G]`. Only spaces and other fields may come before the first `K:`.
- A `[` or a `|` inside an inline field is refused, since the field may have lost its `]`. The one
  exception is cut time, `[M:C|]`, with or without spaces around the `C|`.
- A key is `none`, or A to G with an optional `#` or `b` and a mode, and has at most seven sharps or
  flats. A mode is `m`, or a word that begins maj, min, ion, dor, phr, lyd, mix, aeo or loc, in any
  case. So `K:AM` is A minor.

**Notes**
- A tie joins two notes that have the same letter and octave, even across a bar line or a rest,
  unless the second's own accidental changes the pitch. So `A-zA` is one note.
- A chord needs a note, and all of its notes have to be on the piano. Their accidentals all last for
  the bar. A tie inside a chord only counts if it's on the highest note.
- Grace notes have to be spelled as notes, but may be off the piano.
- A bar line between two `!`s is refused, or a book that uses `!` to break lines would lose notes.
- A tuplet may leave out its later numbers, as in `(3::2`. So `(3::` is a tuplet, and not a repeat.

**Repeats**
- Repeats are played out once the pitches and ties are settled, so `A-|:AB:|` is played `A B B`.
- `:|` goes back once, to its `|:`, or else to the latest `:|` or double bar, or the start. `::`,
  `:|:` and `:||:` end one repeat and start another.
- Repeats don't nest: a `|:` replaces one that's still open. One that's never closed is played once.
- A first ending, from `|1` or `[1`, is left out the second time. `|2` and `[2` just carry on.
- An ending's number comes straight after `|`, `|]` or `[`. One that follows a bar line and spaces
  is refused, as in `| 1`, and so are `|:1`, `|1-2` and `::|`.
