// Reads a tunebook or a fragment in ABC notation.
import ./abc_mistake { Mistake }
import ./abc_music { Reader }
import ./abc_token
import ./byte_order
import ./collection { Tune }
import ./key { Key }
import ./melody { Pitch }

pub data BadLine { number: Int, mistake: Mistake }

BadLine is Shown {
  fn text(self) -> Text { "line {@number}: {@mistake}" }
}

// `bad_tunes` has each bad tune's first mistake, and each `K:` line that's outside any tune.
pub type Refusal = no_tunes | bad_tunes(List<BadLine>)

pub fn parse_book(book: [u8]) -> List<Tune> {
  lines = (book.strip_prefix(byte_order.mark) else book).split('\n').list()
  var tunes = List<Tune>(), bad_lines = List<BadLine>(), tune_end = 0
  for start, line in lines {
    if start < tune_end { continue }
    if is_key_line(line) {
      bad_lines.push(BadLine {
        number: start + 1,
        mistake: Mistake.new(line.trim(), :outside_tune),
      })
    }

    if not starts_tune(line) { continue }
    rest = lines[start + 1..]
    size = rest.find_where(next => starts_tune(next) or next.trim().is_empty()) else rest.size
    tune_end = start + 1 + size
    tunes.push(parse_tune(line, rest[..size], start + 1) catch bad_line {
      bad_lines.push(bad_line)
      continue
    })
  }

  if not bad_lines.is_empty() { fail Refusal.bad_tunes(bad_lines) }
  if tunes.is_empty() { fail Refusal.no_tunes }
  tunes
}

// Joining two books can leave a byte order mark here. That tune is to be refused, and not skipped.
fn starts_tune(line: [u8]) -> Bool {
  field = line.strip_prefix(byte_order.mark) else line
  field.starts_with("X:") and abc_token.starts_field(field)
}

// Between tunes, such a line is the sign of a tune that has lost its `X:`.
fn is_key_line(line: [u8]) -> Bool { line.trim_start_chars(abc_token.spaces).starts_with("K:") }

// `heading` is the tune's `X:` line, which has that line number.
fn parse_tune(heading: [u8], lines: [[u8]], number: Int) -> Tune {
  reference = reference_on(heading) catch mistake { fail BadLine { number, mistake } }

  var reader = Reader.new()
  read_lines(edit reader, lines, number + 1)

  name = if reader.title is some(title) and not title.is_empty() { title } else { "Untitled" }
  Tune { title: "{name} (no. {reference})".replace(":", ";"), notes: reader.notes() }
}

fn reference_on(heading: [u8]) -> Str {
  if heading.starts_with(byte_order.mark) { fail Mistake.new(byte_order.mark, :unknown) }

  // If lines ended in a carriage return alone, all of the book would pass for this field.
  if heading.trim_end().has('\r') { fail Mistake.new("\r", :not_a_line_end) }
  abc_music.value_of(abc_token.without_comment(heading))
}

pub fn parse_fragment(text: Str, key: Key) -> List<Pitch> {
  var reader = Reader.new()
  reader.set_key(key)
  read_lines(edit reader, text.bytes.split('\n').list(), 1)
  reader.notes()
}

fn read_lines(edit reader: Reader, lines: [[u8]], first_number: Int) {
  for at, line in lines {
    reader.read_line(line) catch mistake { fail BadLine { number: first_number + at, mistake } }
  }
}
