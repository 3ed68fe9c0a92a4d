// Cuts a line of ABC into tokens, and refuses whatever isn't one.
//
// This reads bytes, since the text that a book ignores may be in any encoding.
import ./abc_mistake { Mistake }
import ./abc_notation { is_barring, is_enclosed, is_grace, is_mark, is_notes, is_simple }
import ./melody

// `natural` is the MIDI number of the letter in its octave, and may be off the piano.
pub data Note { accidental: Int?, natural: Int }

pub type Bar = single | double | repeat_start | repeat_end | repeat_end_and_start
pub type Ending = first | second

pub type Token =
  | note(Note)
  | tie
  | chord  // notes in brackets
  | bar(Bar, Ending?)
  | ending(Ending)
  | field  // a field in brackets
  | ignored

// Says which text each token may stand for. So a stray letter is never ignored.
pub spec fn Token.is_written_as(self, typed: [u8]) -> Bool {
  match self {
    :note(note) => abc_notation.spells_note(typed, note.accidental, note.natural)
    :tie => typed == ['-']
    :chord => is_enclosed(typed, '[', ']')
    :bar(_, _) | :ending(_) => is_barring(typed)
    :field => abc_notation.is_field(typed)
    :ignored => is_mark(typed) or is_grace(typed)
  }
}

spec fn starts_with_token(text: [u8], found: (Token, Size)) -> Bool {
  1 <= found.1 <= text.size and found.0.is_written_as(text[..found.1])
}

// Returns the line without its comment, or any spaces at its end.
pub fn without_comment(line: [u8]) -> [u8] {
  var at: Size = 0
  while line[at..].find_in(quote_or_comment) is some(distance) {
    at += distance
    if line[at] == '%' { return line[..at].trim_end() }
    at += line[at + 1..].find('"').map(quoted => quoted + 2) else 1
  }

  line.trim_end()
}

const quote_or_comment = ascii_set("\"%")

// The last test tells a field from a note that ends a repeat, as in "A:|".
pub fn starts_field(text: [u8]) -> Bool {
  text is [name, ':', ..] and name.is_letter() and text.get(2) is not some('|' | ':')
}

// Returns the token that `text` starts with, and its size.
pub fn first(text: [u8]) -> (Token, Size) {
  require not text.is_empty()
  claim if succeeds { starts_with_token(text, result) }

  match text {
    ['|' | ':', ..] | ['[', '|', ..] => bar_line(text)
    ['[', '0'..='9', ..] => (:ending(ending_after(text, 1)), 2)
    ['[', ..] => bracketed(text)
    ['{', ..] => (:ignored, grace_size(text))
    else => note_or_mark(text)
  }
}

const digits = ascii_set("0123456789")
pub const spaces = ascii_set(" \t")

// Spaces, lengths, rests, the end of a slur, and marks.
const ignored_bytes = ascii_set(" \t0123456789/><zxZ)~.HLMOPSTuvy")

// Reads the tokens that may also go between braces.
fn note_or_mark(text: [u8]) -> (Token, Size) {
  claim if succeeds {
    starts_with_token(text, result) and is_simple(text[..result.1])
  }

  match text[0] {
    'A'..='G' | 'a'..='g' | '^' | '_' | '=' => note(text)
    '-' => (:tie, 1)
    '(' => (:ignored, slur_or_tuplet_size(text))
    '"' => (:ignored, enclosed(text, '"').size)
    '!' => (:ignored, decoration_size(text))
    byte if ignored_bytes.has(byte) => (:ignored, 1)
    else => fail Mistake.new(first_char(text), :unknown)
  }
}

fn first_char(text: [u8]) -> [u8] { text[..text.decode_char(0).map(found => found.1) else 1] }

const octave_marks = ascii_set(",'")

fn note(text: [u8]) -> (Token, Size) {
  (accidental, letter_at): (Int?, Size) = match text {
    ['^', '^', ..] => (2, 2)
    ['_', '_', ..] => (-2, 2)
    ['^', ..] => (1, 1)
    ['_', ..] => (-1, 1)
    ['=', ..] => (0, 1)
    else => (none, 0)
  }

  if letter_at == text.size { fail Mistake.new(text, :not_a_note) }
  size = text.skip(letter_at + 1, octave_marks)
  natural =
    melody.midi_number(text[letter_at..size]) else fail Mistake.new(text[..size], :not_a_note)
  (:note(Note { accidental, natural }), size)
}

// A tuplet has up to three numbers, as in "(3:2:3", and may leave out the later ones, as in
// "(3::2".
fn slur_or_tuplet_size(text: [u8]) -> Size {
  var size = text.skip(1, digits)
  if size == 1 { return 1 }
  for _ in 0..2 {
    if text.get(size) == ':' and text.get(size + 1) != '|' { size = text.skip(size + 1, digits) }
  }

  size
}

// Returns the start of the text, up to and including the byte that closes its first one.
fn enclosed(text: [u8], closer: u8) -> [u8] {
  inside_size = text[1..].find(closer) else fail Mistake.new(text[..1], :unclosed)
  text[..inside_size + 2]
}

// Some books break lines with "!", and the bars between two of those mustn't be skipped.
fn decoration_size(text: [u8]) -> Size {
  decoration = enclosed(text, '!')
  if decoration.has('|') { fail Mistake.new(decoration, :unknown) }
  decoration.size
}

// Grace notes are read, though they're ignored, so that a lost brace can't hide real ones.
fn grace_size(text: [u8]) -> Size {
  require text.get(0) == '{'
  claim if succeeds { result <= text.size and is_grace(text[..result]) }

  braced = enclosed(text, '}')
  var rest = braced[1..braced.size - 1]
  while not rest.is_empty() {
    invariant if is_notes(rest) { is_notes(abc_notation.inside(braced)) }

    rest = rest[note_or_mark(rest).1..]
  }

  braced.size
}

fn bracketed(text: [u8]) -> (Token, Size) {
  typed = enclosed(text, ']')
  inside = typed[1..typed.size - 1]
  if inside.has('[') { fail Mistake.new("[", :unclosed) }
  if not starts_field(inside) { return (:chord, typed.size) }

  // A field that has lost its "]" would otherwise run on to a final "|]".
  if typed.find('|') is some(bar) and not is_cut_time(inside) {
    fail Mistake.new(typed[..bar + 1], :bar_in_field)
  }

  (:field, typed.size)
}

fn is_cut_time(field: [u8]) -> Bool {
  field.starts_with("M:") and field[2..].trim_chars(spaces) is ['C', '|']
}

fn bar_line(text: [u8]) -> (Token, Size) {
  (bar, size): (Bar, Size) = match text {
    [':', ':', '|', ..] => fail Mistake.new("::|", :unknown)  // This would go back twice.
    [':', '|', '|', ':', ..] => (:repeat_end_and_start, 4)
    [':', '|', ':', ..] => (:repeat_end_and_start, 3)
    [':', ':', ..] => (:repeat_end_and_start, 2)
    [':', '|', '|' | ']', ..] => (:repeat_end, 3)
    [':', '|', ..] => (:repeat_end, 2)
    ['|', '|', ':', ..] => (:repeat_start, 3)
    ['|', ':', ..] => (:repeat_start, 2)
    ['|', '|' | ']', ..] | ['[', '|', ..] => (:double, 2)
    ['|', ..] => (:single, 1)
    else => fail Mistake.new(":", :unknown)
  }

  // With no note before it, a number isn't a length. It can only be meant as an ending.
  next = text.skip(size, spaces)
  if text.get(next) is not some('0'..='9') { return (:bar(bar, none), size) }
  if next > size or text[size - 1] == ':' { fail Mistake.new(text[..next + 1], :unknown_ending) }
  (:bar(bar, ending_after(text, size)), size + 1)
}

const ending_bytes = ascii_set("0123456789,-")

// Reads the number at `start`. All of a list such as "1,2" or "1-3" is taken, and so refused.
fn ending_after(text: [u8], start: Size) -> Ending {
  end = text.skip(start, ending_bytes)
  match text[start..end] {
    ['1'] | ['1', '-'] => :first
    ['2'] | ['2', '-'] => :second
    else => fail Mistake.new(text[..end], :unknown_ending)
  }
}
