# Notes

## Open questions about the spec
None.

## Rules that must always hold
1. A tune's score is exactly what a plain alignment against that one tune gives, however long my
   fragment is and whichever tunes are scored beside it.
2. Playing my fragment in another key never changes the ranking.
3. The passage that I'm shown really earns the score that's reported.
4. Every tune in the collection is searched, however many there are. No tune that's left off my list
   scores more than one that's on it, and the best comes first.
5. An added ornament or a forgotten note costs me only a little.
6. A note that I mistype is refused, and never skipped or read as some other note.
7. A fragment on standard input gets the same answer with a byte order mark at its start as without.

## Other rules that a user would notice
- A fragment needs at least two notes, and a note has to be on a piano (`A,,,,` to `c'''`).
- One byte order mark is ignored at the very start of standard input or of a file of tunes. Any
  other among the notes, or in an argument's notes, is refused, and is quoted as `\xef\xbb\xbf`.
- Five tunes are listed, unless `--top` says otherwise.
- In a file of tunes, a title ends at its line's first colon, and blank lines are skipped. One bad
  line refuses the whole file. A tune with fewer than two notes is accepted, and never matches.
- If a file of tunes is edited during a search, it's read again, and is refused if it keeps changing.
  An edit that keeps the file's size and time is only noticed if it moves a listed tune, spoils its
  line or changes its score.
- If several passages of a tune earn its score, the one that's shown starts earliest in the
  fragment, and then in the tune.
- Passages are shown in each melody's own key. Black keys are always spelled C#, Eb, F#, G# and Bb.
- A seed always gives the same tunes and fragments. The default is 1.
