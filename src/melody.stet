// Notes as they're typed, and the intervals between them.
//
// A note is a letter, then # or b if it's sharp or flat, then any octave marks. C is middle C and c
// is the octave above it. Each comma goes down an octave, and each apostrophe goes up one.
import ./byte_order
import ./notation

// The piano's keys, by their MIDI numbers.
const lowest = 21
const highest = 108
const middle_c = 60

pub type Pitch = u8 where lowest <= it <= highest

// The number of semitones from one note up to the next.
pub type Interval = i8 where lowest - highest <= it <= highest - lowest

pub table Problem | message: Str {
  not_a_note      | "isn't a note"
  out_of_range    | "is outside a piano's range"
}

// `number` counts from 1, and leaves out bar lines.
pub data BadNote { number: Int, word: Text, problem: Problem }

BadNote is Shown {
  fn text(self) -> Text { "note {@number}, {quoted(@word)}, {@problem.message}" }
}

// A byte order mark can't be seen, but isn't among the control characters that main escapes.
pub fn quoted(typed: Str) -> Text { "\"" + byte_order.escape_marks(typed) + "\"" }

table semitones_above_c(letter: u8) -> Int? {
  'c'  => 0
  'd'  => 2
  'e'  => 4
  'f'  => 5
  'g'  => 7
  'a'  => 9
  'b'  => 11
  else => none
}

// Returns a note's MIDI number, which may be off the piano, or none if the word isn't a note.
pub fn midi_number(word: [u8]) -> Int? {
  claim result == notation.number_of(word)

  letter = try word.first()
  natural = middle_c + (try semitones_above_c(letter.lower_ascii()))
  octave = if letter is 'a'..='g' { 1 } else { 0 }
  accidental = match word.get(1) {
    some('#') => 1
    some('b') => -1
    else => 0
  }

  marks = word[1 + accidental.abs()..]
  if marks.all(mark => mark == ',') { return natural + accidental + 12 * (octave - marks.size) }
  if marks.all(mark => mark == '\'') { return natural + accidental + 12 * (octave + marks.size) }
  none
}

pub const separators = ascii_set(" \t\r\n|")

// Reads notes that are separated by whitespace or bar lines.
pub fn parse(text: Str) -> List<Pitch> {
  claim if succeeds { notation.spells(text, result) } else { notation.has_mistake(text) }

  var notes = List<Pitch>()
  for at in 0..text.size {
    if not starts_word(text, at) { continue }
    notes.push(read_note(word_at(text, at), notes.size + 1))
  }

  notes
}

// Whether every word is spelled as a note, though it may be off the piano.
pub fn is_all_notes(text: Str) -> Bool {
  claim result == notation.is_all_notes(text)

  for at in 0..text.size {
    if starts_word(text, at) and midi_number(word_at(text, at)) is none { return false }
  }

  true
}

fn starts_word(text: Str, at: Size) -> Bool {
  not separators.has(text[at]) and (at == 0 or separators.has(text[at - 1]))
}

fn word_at(text: Str, at: Size) -> Str {
  claim result.bytes == notation.word_at(text, at)

  rest = text[at..]
  rest[..rest.find_in_or_end(separators)]
}

fn read_note(word: Str, number: Int) -> Pitch {
  claim if succeeds {
    notation.pitch_of(word) == Int(result)
  } else {
    notation.pitch_of(word) is none
  }

  midi = midi_number(word) else fail BadNote { number, word, problem: :not_a_note }
  Pitch.of(midi) else fail BadNote { number, word, problem: :out_of_range }
}

const upper_names: [Str; 12] = ["C", "C#", "D", "Eb", "E", "F", "F#", "G", "G#", "A", "Bb", "B"]
const lower_names: [Str; 12] = ["c", "c#", "d", "eb", "e", "f", "f#", "g", "g#", "a", "bb", "b"]

// A black key gets the name that it most often has in fiddle keys.
fn spell(pitch: Pitch) -> Text {
  octave = (Int(pitch) - middle_c).floor_div(12)
  if octave <= 0 {
    upper_names[pitch % 12] + ",".repeat(-octave)
  } else {
    lower_names[pitch % 12] + "'".repeat(octave - 1)
  }
}

const names = List.filled_by(highest - lowest + 1, key => spell(Pitch(lowest + key)))

pub fn name(pitch: Pitch) -> Str { names[pitch - lowest] }

pub fn format(notes: [Pitch]) -> Text {
  var text = ""
  for at, pitch in notes {
    if at > 0 { text.push(' ') }
    text.add(name(pitch))
  }

  text
}

// Every byte is the MIDI number of a piano's key.
pub spec fn is_playable(notes: [u8]) -> Bool {
  every note in notes { lowest <= note <= highest }
}

// The intervals of some notes that are held as bytes.
pub spec fn intervals_of(notes: [u8]) -> [Interval] {
  opaque

  claim result.size == max(notes.size - 1, 0)
  claim if is_playable(notes) {
    every i in 0..result.size { result[i] == notes[i + 1] - notes[i] }
  }

  range_list(0, notes.size - 1).map(i => Interval((Int(notes[i + 1]) - notes[i]).clamp(-87, 87)))
}

// Interval i leads from note i to note i + 1.
pub fn intervals(notes: [Pitch]) -> List<Interval> {
  claim result.size == max(notes.size - 1, 0)
  claim every i in 0..result.size { result[i] == notes[i + 1] - notes[i] }
  claim result == intervals_of(notes)

  List.filled_by(max(notes.size - 1, 0), i => Interval(Int(notes[i + 1]) - Int(notes[i])))
}

// `moved` is `notes` in a key that's `semitones` higher.
pub spec fn is_transposed(notes: [Pitch], moved: [Pitch], semitones: Int) -> Bool {
  moved.size == notes.size and every i in 0..notes.size { moved[i] == notes[i] + semitones }
}

pub proof fn intervals_ignore_key(notes: [Pitch], moved: [Pitch], semitones: Int) {
  require is_transposed(notes, moved, semitones)

  claim intervals(moved) == intervals(notes)
}
