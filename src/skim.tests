import random
import ./collection
import ./invent

// What follows the line mustn't be read as part of it.
fn skimmed(line: [u8], next: Str = "") -> List<u8>? {
  var notes = List<u8>()
  text = concat([line, "\n", next.pad_end(block_size)])
  read = try read_line(text, edit notes)
  expect read.size == text.find_or_end('\n')
  copy notes[..read.note_count]
}

// This is none for a line with a comment, which the vector reader has to leave alone.
fn plainly(line: [u8]) -> List<u8>? {
  if line.contains(" #") or line.contains("\t#") { return none }
  tune = try (collection.parse_line(try line.cut('\n').0.utf8()) catch _ { none })
  tune.notes.map(pitch => u8(pitch))
}

test "reads ordinary lines without giving up" (seed: Int) {
  lines = invent.tunes(seed, 3).map(tune => "{tune.line().trim_end()}")
  for line in lines + [
    "Sí Bheag:D|bb, f#'\tC,,\r",
    " Rest:",
    "x:b",
    "Reel in F#: F#",
    "x".repeat(64) + ":b",
    "x".repeat(200) + ":b",
  ] {
    for next in ["", "\n", "A B: " + "c ".repeat(80)] {
      expect skimmed(line, next) is some(notes) and plainly(line) == notes
    }
  }
}

test "a word is read if it's a note of up to three characters, and is otherwise left alone" {
  letters = ["", "C", "b", "#", ",", "'", "H", ":"]
  start = "T:" + each("", " ") + each(letters) + each(letters)
  for third in letters {
    for fourth in letters {
      line = start + third + fourth
      expect skimmed(line) == if line[2..].trim().size <= 3 { plainly(line) } else { none }
    }
  }
}

test "every byte is read as the plain reader does, at each place in a word" {
  (before, after) = each(("T: ", " D"), ("T: D", " E"), ("T:D#", ""), ("T", ": D"), ("", ": D"))
  for byte in 0..256 {
    line = concat([before, [u8(byte)], after])
    expect skimmed(line) == plainly(line)
  }
}

test "a word is read, or a mistake noticed, wherever it comes in a block" {
  word = each("f#'", "b", "f#'H", "f#H", "DE", "H")
  for gap in 0..260 {
    line = "T:" + " ".repeat(gap) + word
    expect skimmed(line, "D") == plainly(line) and skimmed(line + " G") == plainly(line + " G")
  }
}

test "a comment is left alone, wherever it starts" {
  comment = each(" #", "\t#", " # D", " #: D")
  for size in 0..260 {
    expect skimmed("x".repeat(size) + comment + ": D") is none
    expect skimmed("T:" + " ".repeat(size) + "D" + comment) is none
  }
}

test "a # inside an ABC book's title isn't a comment, but the tune can still be set aside" {
  expect skimmed("Reel #2 (no. 7): A B") == [69, 71]
  expect skimmed(each("#", " #", "\u{feff}#") + "9 Reel (no. 4): A B") is none
}

test "a damaged line is never read as other notes" (seed: u32) {
  var rng = random.new(seed), line = copy invent.tune(seed, 0).line().trim_end().bytes
  for _ in 0..3 {
    line[rng.below(line.size)] = " |#b,'Cg:H".bytes[rng.below(10)]
    if skimmed(line) is some(notes) { expect plainly(line) == notes }
  }
}
