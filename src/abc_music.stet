// Reads the lines of one ABC tune, or of a fragment, and settles the pitch of each note.
import ./abc_mistake { Mistake }
import ./abc_notation { inside, is_music }
import ./abc_token { Note }
import ./key { Key, Shifts }
import ./melody { Pitch }
import ./repeats { Player }

// A note whose pitch is settled.
data Sounded { natural: Int, pitch: Pitch }

pub type Reader {
  pub readonly title: Text? = none,  // the first `T:`
  signature: Shifts? = none,
  in_bar: Shifts = [0; 12],  // the signature, with this bar's accidentals
  latest: Sounded? = none,
  is_tied: Bool = false,  // A tie has come since the latest note.
  player: Player = Player.new(),
}

pub fn Reader.new() -> Reader { Reader {} }

// The notes so far, as they're played.
pub fn Reader.notes(self) -> [Pitch] { @player.played }

pub fn Reader.set_key(edit self, named: Key) {
  @in_bar = key.shifts(named)
  @signature = @in_bar
}

pub fn Reader.read_line(edit self, line: [u8]) {
  text = abc_token.without_comment(line)
  if abc_token.starts_field(text) {
    @read_field(text)
  } else {
    @read_music(text.strip_suffix("\\") else text)
  }
}

fn Reader.read_field(edit self, field: [u8]) {
  match field[0] {
    'K' => @set_key(key.parse(value_of(field)) else fail Mistake.new(field, :unknown_key))
    'T' => if @title is none { @title = value_of(field) }
    'V' => fail Mistake.new(field, :voice)
    else => {}
  }
}

pub fn value_of(field: [u8]) -> Str {
  field[2..].trim().utf8() else fail Mistake.new(field, :not_utf8)
}

fn Reader.read_music(edit self, text: [u8]) {
  // A mistyped note is never skipped.
  claim if succeeds { is_music(text) }

  var rest = text
  while not rest.is_empty() {
    invariant if is_music(rest) { is_music(text) }

    (token, size) = abc_token.first(rest)
    typed = rest[..size]
    rest = rest[size..]
    if @signature is none and token is not :field and not typed.trim().is_empty() {
      fail Mistake.new(typed, :before_key)
    }

    match token {
      :note(note) => @add(note, @sound(note, typed))
      :tie => @is_tied = true
      :chord => @read_chord(typed)
      :bar(bar, ending) => {
        @in_bar = @signature else panic("music comes after a key")
        @player.pass(bar)
        if ending is some(number) { @player.start_ending(number) }
      }
      :ending(number) => @player.start_ending(number)
      :field => @read_field(typed[1..size - 1])
      :ignored => {}
    }
  }
}

// Returns the pitch that a tie holds on the note's letter and octave.
fn Reader.held_pitch(self, note: Note) -> Pitch? {
  if @is_tied and @latest is some(latest) and latest.natural == note.natural {
    latest.pitch
  } else {
    none
  }
}

// Settles a note's pitch, and keeps its accidental for the rest of the bar.
fn Reader.sound(edit self, note: Note, typed: [u8]) -> Pitch {
  // A note's own accidental always has the last word.
  claim if succeeds and note.accidental is some(shift) { result == note.natural + shift }

  letter = note.natural.floor_mod(12)
  if note.accidental is some(shift) {
    @in_bar[letter] = i8(shift)
  } else if @held_pitch(note) is some(pitch) {
    return pitch
  }

  Pitch.of(note.natural + @in_bar[letter]) else fail Mistake.new(typed, :out_of_range)
}

fn Reader.add(edit self, note: Note, pitch: Pitch) {
  if @held_pitch(note) != pitch { @player.add(pitch) }
  @latest = Sounded { natural: note.natural, pitch }
  @is_tied = false
}

fn Reader.read_chord(edit self, chord: [u8]) {
  claim if succeeds { is_music(inside(chord)) }

  var highest: (Note, Pitch)? = none, previous: Pitch? = none, tied = List<Pitch>()
  var rest = chord[1..chord.size - 1]
  while not rest.is_empty() {
    invariant if is_music(rest) { is_music(inside(chord)) }

    (token, size) = abc_token.first(rest)
    match token {
      :note(note) => {
        pitch = @sound(note, rest[..size])
        if highest is not some((_, top)) or pitch > top { highest = (note, pitch) }
        previous = pitch
      }
      :tie => if previous is some(pitch) { tied.push(pitch) }
      :ignored => {}
      :chord | :bar(_, _) | :ending(_) | :field => fail Mistake.new(rest[..size], :in_chord)
    }

    rest = rest[size..]
  }

  (note, pitch) = highest else fail Mistake.new(chord, :empty_chord)
  @add(note, pitch)
  @is_tied = tied.has(pitch)
}
