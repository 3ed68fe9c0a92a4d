test "reads a tune from each line" {
  expect parse("The Open Strings: G, D | A e\r\n\n  Silence :\n") == [
    Tune { title: "The Open Strings", notes: [55, 62, 69, 76] },
    Tune { title: "Silence", notes: [] },
  ]
}

test "a line needs a title" {
  expect parse("Good: D E\n\n" + each("D E F#", " : D E")) fails BadLine {
    number: 3,
    problem: :no_title,
  }
}

test "a bad note is reported with its line" {
  message = "{parse("Good: D E\nBad: D E :| F#").size}" catch e { "{e}" }
  expect message == "line 2: note 3, \":\", isn't a note"
}

test "a tune reads back from its line" (notes: List<Pitch>) {
  tune = Tune { title: "Rory's Reel", notes }
  expect parse(tune.line()) == [tune]
}
