# Notes

## Open questions about the spec
- Should a fiddler be able to search tunes of their own? The spec only speaks of invented ones. The
  program searches those unless it's given a file of tunes.

## Rules that must always hold
1. A tune's score is exactly what a plain alignment against that one tune gives, however long my
   fragment is and whichever tunes are scored beside it.
2. Playing my fragment in another key never changes the ranking.
3. The passage that I'm shown really earns the score that's reported.
4. No tune that's left off my list scores more than one that's on it, and the best comes first.
5. An added ornament or a forgotten note costs me only a little.
6. A note that I mistype is refused, and never skipped or read as some other note.
