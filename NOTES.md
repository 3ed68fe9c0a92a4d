# Notes

## Open questions about the spec
- Should a fiddler be able to search tunes of their own? The spec only speaks of invented ones. The
  program searches those unless it's given a file of tunes.

## Rules that must always hold
1. A tune's score is exactly what a plain alignment against that one tune gives, however long my
   fragment is and whichever tunes are scored beside it.
2. Playing my fragment in another key never changes the ranking.
3. The passage that I'm shown really earns the score that's reported.
4. No tune that's left off my list scores more than one that's on it, and the best comes first.
5. An added ornament or a forgotten note costs me only a little.
6. A note that I mistype is refused, and never skipped or read as some other note.

## Other rules that a user would notice
- A fragment needs at least two notes, and a note has to be on a piano (`A,,,,` to `c'''`).
- Five tunes are listed, unless `--top` says otherwise.
- In a file of tunes, a title ends at its line's first colon, and blank lines are skipped. One bad
  line refuses the whole file. A tune with fewer than two notes is accepted, and never matches.
- If several passages of a tune earn its score, the one that's shown starts earliest in the
  fragment, and then in the tune.
- Passages are shown in each melody's own key. Black keys are always spelled C#, Eb, F#, G# and Bb.
- A seed always gives the same tunes and fragments. The default is 1.
