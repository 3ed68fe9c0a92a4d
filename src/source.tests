import random
import system { FakeDisk }
import ./model
import ./visits { Visits }

// Goes through every part, and then fetches each tune by its id.
fn all_tunes(tunes: Source) -> List<Tune> {
  var visitor = Visits {}
  var buffers = Buffers {}
  for number in reverse 0..tunes.part_count() {
    tunes.each_in_part(number, edit buffers, edit visitor)
  }

  visited = visitor.by_id()
  fetched = tunes.fetch(visited.map(tune => tune.0))
  expect fetched.map(tune => tune.notes.map(pitch => u8(pitch))) == visited.map(tune => tune.1)
  fetched
}

pub fn in_parts(text: Str, part_size: Int) -> Source {
  :written(Book { storage: :in_memory(text), part_size })
}

test "each line is read once, wherever the parts are cut" {
  text = "\u{feff}One: D E\r\n\n \u{a0}\n\u{feff}Två: A,,,, | c'''\n Rest :\nLast: bb"
    + each("", "\n", "\r")
  expect all_tunes(in_parts(text, each(1..=70))) == collection.parse(text)
}

test "comments are skipped, wherever the parts are cut" {
  text = each("", "\u{feff}") + "#Old: D E\r\nOne: F# # Två: A\n #x: B\n\u{feff}#Two: c\n# End: d"
  expect all_tunes(in_parts(text, each(1..=60))) == [Tune { title: "One", notes: [66] }]
}

test "a line may be longer than a part" {
  text = "Long:" + " D".repeat(each(509, 510, 1500)) + each("", " ") + "\nShort: E F"
  expect all_tunes(in_parts(text, 300)) == collection.parse(text)
}

test "a bad line makes a book unreadable" {
  line = each("D E", ": D E", " \u{a0}: D E", "Bad: D H", "Bad: D : E", "Bad: C,,,,", "Bad #: D")
  expect all_tunes(in_parts("Good: D E\n{line}\nGood: E", each(4, 99))) fails Unreadable {}
}

test "the parts of an invented source have the invented tunes" {
  expect all_tunes(:invented(3, 300)) == invent.tunes(3, 300)
}

// main falls back on reading a file whole, which would hide a fault here from its tests.
test "the parts of a file have each of its tunes once" (seed: u32)
    with Fs, Disk, FileInfo, FileControl = FakeDisk.new() {
  var rng = random.new(seed), tunes = List<Tune>(), text = ""
  for n in 0..rng.between(1, 8) {
    size = rng.below(if rng.below(8) == 0 { 900 } else { 20 })
    tune = Tune { title: "Tune {n}", notes: model.narrow_melody(edit rng, size) }
    text.add(["\n", "\r\n", "\n \n"][rng.below(3)] + tune.line().trim_end())
    tunes.push(tune)
  }

  Fs.files["book"] = text.trim_start().bytes
  file = io.open("book")
  size = file.size()
  book = Book { storage: :in_file(file, size), part_size: rng.between(1, 200) }
  expect all_tunes(:written(book)) == tunes
}

// Takes the byte order marks off the start of each line but the first.
fn without_byte_order_marks(text: Str) -> Text {
  var kept = copy text
  while kept.contains("\n\u{feff}") { kept = kept.replace("\n\u{feff}", "\n") }
  kept
}

// Takes the comments out a byte at a time, as README.md tells it, and keeps every line.
fn without_comments(text: Str) -> Text {
  var kept = List<u8>(), previous: u8 = '\n', is_in_comment = false
  for byte in text.bytes {
    if byte == '#' and previous is '\n' | ' ' | '\t' { is_in_comment = true }
    if byte == '\n' { is_in_comment = false }
    if not is_in_comment { kept.push(byte) }
    previous = byte
  }

  kept.into_text() else panic("it's only cut at ASCII bytes")
}

// Whether the line's comment comes after its colon, and starts with nothing but notes.
fn has_stray_sharp(line: Str) -> Bool {
  spaced = " " + line.replace("\t", " ")
  [kept, jotted, ..] = spaced.split_text(" #").list() else return false
  words = jotted.replace("|", " ")
  kept.has(':') and words.words().all(word => melody.midi_number(word) is not none)
}

// Reads the text without its comments, as far as any stray sharp.
fn parse_plainly(text: Str) -> List<Tune> {
  lines = text.lines()
  stray = lines.find_where(line => has_stray_sharp(line))
    else return collection.parse(without_comments(text))
  _ = collection.parse(without_comments(lines[..stray + 1].join("\n")))
  fail collection.BadLine { number: stray + 1, problem: :stray_sharp }
}

test "a book is read as it would be with its comments taken out" (seed: u32) {
  starts = ["", "#", " ", "Tune:", "Tune: D", "In F#: F#", "Två: A ", "\u{feff}"]
  pieces = [" D", " F#", " #", "\t#", " # é", "#", ":", "|", "\r"]
  var rng = random.new(seed)
  for _ in 0..20 {
    var text = "# Tunes"
    for _ in 0..rng.between(1, 4) {
      text.add("\n" + starts[rng.below(starts.size)])
      for _ in 0..rng.below(4) { text.add(pieces[rng.below(pieces.size)]) }
    }

    book = in_parts(text, rng.between(1, 60))
    expected = parse_plainly(without_byte_order_marks(text)) catch mistake {
      expect all_tunes(book) fails Unreadable {}
      expect ("{collection.parse(text).size}" catch e { "{e}" }) == "{mistake}"
      continue
    }

    expect all_tunes(book) == expected
  }
}

// Returns none if the text is refused. Both readers have to agree.
fn tunes_in(text: Str, part_size: Int) -> List<Tune>? {
  tunes = collection.parse(text) catch _ {
    expect all_tunes(in_parts(text, part_size)) fails Unreadable {}
    return none
  }

  expect all_tunes(in_parts(text, part_size)) == tunes
  tunes
}

test "joined files have the tunes of each in order, whatever marks they start with" (seed: u32) {
  lines = [
    "",
    " ",
    "# Reels",
    "#Old: D E",
    " # x: A",
    "Joy: F#",
    " Två: A # x",
    `\#9 (no. 4): B`,
    ": A",
  ]
  var rng = random.new(seed), joined = "", expected: List<Tune>? = []
  for _ in 0..rng.between(1, 4) {
    var file = ""
    for _ in 0..rng.below(3) {
      file.add(lines[rng.below(lines.size)] + ["\n", "\r\n"][rng.below(2)])
    }

    joined.add("\u{feff}".repeat(rng.below(3)) + file)
    expected = if expected is some(earlier) and tunes_in(file, 99) is some(tunes) {
      earlier + tunes
    } else {
      none
    }
  }

  expect tunes_in(joined, rng.between(1, 60)) == expected
}
