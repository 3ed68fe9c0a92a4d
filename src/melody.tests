test "reads letters, accidentals and octaves" {
  expect parse("C D E F G A B c") == [60, 62, 64, 65, 67, 69, 71, 72]
  expect parse("G, D A e") == [55, 62, 69, 76]  // These are a fiddle's open strings.
  expect parse("F# Bb b bb c#' Eb,, B# cb") == [66, 70, 83, 82, 85, 39, 72, 71]
  expect parse("A,,,, c'''") == [21, 108]
}

test "whitespace and bar lines only separate notes" {
  expect parse("| D E|F#\t||\r\n G ") == [62, 64, 66, 67]
  expect parse(" | ").is_empty()
}

test "a mistyped note is refused" {
  word = each("H", "DE", "ed", "F##", "Bbb", "#F", "C4", "c,'", "G,#", ",", "é", "A♭")
  expect parse("D | E {word} G") fails BadNote { number: 3, problem: :not_a_note, .. }
}

test "a note that's off the piano is refused" {
  word = each("Ab,,,,", "c#'''", "c" + "'".repeat(64), "C" + ",".repeat(64))
  expect parse(word) fails BadNote { number: 1, problem: :out_of_range, .. }
}

test "every pitch reads back from its name" {
  pitch = Pitch(each(21..=108))
  expect parse(name(pitch)) == [pitch]
}

test "a melody reads back from its text" (notes: List<Pitch>) {
  expect parse(format(notes)) == notes
}

test "intervals are counted in semitones" {
  expect intervals(parse("D F# F# D, c''' A,,,,")) == [4, 0, -16, 58, -87]
  expect intervals(parse("D")).is_empty() and intervals([]).is_empty()
}
