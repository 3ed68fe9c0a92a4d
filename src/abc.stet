// Reads a tunebook or a fragment in ABC notation.
import ./abc_mistake { Mistake }
import ./abc_music { Reader }
import ./abc_token
import ./byte_order
import ./collection { Tune }
import ./key { Key }
import ./melody { Pitch }

pub data BadLine { number: Int, mistake: Mistake }

BadLine is Shown {
  fn text(self) -> Text { "line {@number}: {@mistake}" }
}

// `bad_lines` has each bad tune's first mistake, and each `K:` line that's outside any tune.
pub type Refusal = no_tunes | bad_lines(List<BadLine>)

pub fn parse_book(book: [u8]) -> List<Tune> {
  lines = (book.strip_prefix(byte_order.mark) else book).split('\n').list()
  var tunes = List<Tune>(), bad_lines = List<BadLine>()
  for section in sections_of(lines) {
    if section.is_tune {
      tune = parse_tune(section) catch bad_line {
        bad_lines.push(bad_line)
        continue
      }

      tunes.push(tune)
    } else {
      bad_lines.append(stray_key_lines(section))
    }
  }

  if not bad_lines.is_empty() { fail Refusal.bad_lines(bad_lines) }
  if tunes.is_empty() { fail Refusal.no_tunes }
  tunes
}

// A tune, or the text between two. `number` is the number of its first line.
data Section { is_tune: Bool, lines: [[u8]], number: Int }

// An `X:` line always starts a new section, and a blank line also ends a tune.
fn sections_of(lines: [[u8]]) -> List<Section> {
  var sections = List<Section>(), start: Size = 0
  while start < lines.size {
    is_tune = starts_tune(lines[start])
    rest = lines[start + 1..]
    next = rest.find_where(line => starts_tune(line) or (is_tune and line.trim().is_empty()))
    end = start + 1 + (next else rest.size)
    sections.push(Section { is_tune, lines: lines[start..end], number: start + 1 })
    start = end
  }

  sections
}

// Joining two books can leave a byte order mark here. That tune is to be refused, and not skipped.
fn starts_tune(line: [u8]) -> Bool {
  field = line.strip_prefix(byte_order.mark) else line
  field.starts_with("X:") and abc_token.starts_field(field)
}

// Between tunes, a `K:` line is the sign of a tune that has lost its `X:`.
fn stray_key_lines(between: Section) -> List<BadLine> {
  var found = List<BadLine>()
  for at, line in between.lines {
    if not line.trim_start_chars(abc_token.spaces).starts_with("K:") { continue }
    mistake = Mistake.new(line.trim(), :outside_tune)
    found.push(BadLine { number: between.number + at, mistake })
  }

  found
}

fn parse_tune(tune: Section) -> Tune {
  (heading, number) = (tune.lines[0], tune.number)
  reference = reference_on(heading) catch mistake { fail BadLine { number, mistake } }

  var reader = Reader.new()
  read_lines(edit reader, tune.lines[1..], number + 1)

  name = if reader.title is some(title) and not title.is_empty() { title } else { "Untitled" }
  Tune { title: "{name} (no. {reference})".replace(":", ";"), notes: reader.notes() }
}

// Returns the value of a tune's `X:` line.
fn reference_on(heading: [u8]) -> Str {
  if heading.starts_with(byte_order.mark) { fail Mistake.new(byte_order.mark, :unknown) }

  // If lines ended in a carriage return alone, all of the book would pass for this field.
  if heading.trim_end().has('\r') { fail Mistake.new("\r", :not_a_line_end) }
  abc_music.value_of(abc_token.without_comment(heading))
}

pub fn parse_fragment(text: Str, key: Key) -> List<Pitch> {
  var reader = Reader.new()
  reader.set_key(key)
  read_lines(edit reader, text.bytes.split('\n').list(), 1)
  reader.notes()
}

fn read_lines(edit reader: Reader, lines: [[u8]], first_number: Int) {
  for at, line in lines {
    reader.read_line(line) catch mistake { fail BadLine { number: first_number + at, mistake } }
  }
}
