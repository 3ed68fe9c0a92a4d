import ./collection
import ./source { Source }

test "counts only the fragments that found their own tune" {
  book = "Up: C D E F G\nUp Again: D E F# G A\nLeaps: C c C c"
  notes = melody.parse("G A B c d")
  fragments = collection.parse(book).map(tune => {
    id = book.find_bytes(tune.title) else panic("the title came from the book")
    Fragment { source: id, tune, notes, slips: [:wrong, :turn, :wrong], semitones: 7 }
  })

  queries = fragments.map(fragment => Query.new(fragment.notes, list_size))
  lines =
    summarize(fragments, search.run(Source.of_text(book), queries)).lines().map(line => "{line}")

  expect lines[..2]
    == ["Fragment 1: G A B c d", "It's from Up, up 7 semitones, with 1 turn, 2 wrong notes."]
  expect lines.filter(line => line.starts_with("That tune")) == [
    "That tune is number 1 on the list.",
    "That tune is number 2 on the list.",
    "That tune isn't listed.",
  ]

  expect lines.last() == "Of 3 fragments, 1 put their own tune first, and 2 had it in the top 5."
}

test "the demo says what it would if it made every list in full" {
  seed = each(1, 2)
  fragments = misremember.fragments(seed, 12)
  queries = fragments.map(fragment => Query.new(fragment.notes, list_size))
  expect run(seed, 12) == summarize(fragments, search.run_invented(seed, 12, queries))
}
