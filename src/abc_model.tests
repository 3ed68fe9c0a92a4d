// Compares the ABC reader with a slow model, on random music. The model is written from the rules,
// and looks back through what's written where the reader keeps state.
import random
import ./abc

// `step` counts white keys up from middle C.
data Note { accidental: Int?, step: Int }

table Sign     | typed: Str {
  bar          | "|"
  double       | "||"
  final        | "|]"
  opening      | "[|"
  start        | "|:"
  double_start | "||:"
  end          | ":|"
  double_end   | ":||"
  final_end    | ":|]"
  both         | "::"
  barred_both  | ":|:"
  double_both  | ":||:"
  first        | "[1"
  second       | "[2"
}

fn Sign.starts(self) -> Bool { @typed.ends_with(":") }
fn Sign.ends(self) -> Bool { @typed.starts_with(":") }

table KeyName | typed: Str | sharps: Str | flats: Str {
  plain       | "none"     | ""          | ""
  sharp       | "E dor"    | "FC"        | ""
  flat        | "Bbm"      | ""          | "BEADG"
}

// A lone note is a chord of one.
type Item = chord(notes: List<Note>, is_tied: Bool) | sign(Sign) | key(KeyName)

// Few notes are used, so that accidentals and ties often meet their own letter.
fn random_note(edit rng: random.Rng) -> Note {
  accidental: Int? = if rng.below(4) == 0 { rng.between(-2, 2) } else { none }
  Note { accidental, step: [-7, 0, 0, 0, 1, 1, 3, 7, 14][rng.below(9)] }
}

fn random_music(edit rng: random.Rng) -> List<Item> {
  var items: List<Item> = [:key(KeyName.all[rng.below(3)])]
  for _ in 0..rng.below(40) {
    items.push(match rng.below(20) {
      0 => :key(KeyName.all[rng.below(3)])
      1..=2 => :sign(:bar)
      3 => :sign(:first)
      4..=7 => :sign(Sign.all[rng.below(Sign.all.size)])
      8..=9 => :chord([random_note(edit rng), random_note(edit rng)], rng.below(3) == 0)
      else => :chord([random_note(edit rng)], rng.below(3) == 0)
    })
  }

  items
}

fn Note.letter(self) -> Str { "CDEFGAB"[@step.floor_mod(7)..][..1] }

fn Note.typed(self) -> Text {
  sign = if @accidental is some(shift) { ["__", "_", "=", "^", "^^"][shift + 2] } else { "" }
  octave = @step.floor_div(7)
  if octave > 0 {
    return sign + @letter().lower_ascii() + "'".repeat(octave - 1)
  }

  sign + @letter() + ",".repeat(-octave)
}

const lengths = ["", "", "2", "/", "3/2", ">"]

const extras = [
  "",
  "",
  "",
  " ",
  "z",
  "~",
  "(3 ",
  ")",
  `{^c_D}`,
  `"C|%"`,
  "!f!",
  "[r:C]",
  " %C\n",
  "\\\n",
]

// Returns a piece of text for each item.
fn typed(items: [Item], edit rng: random.Rng) -> List<Text> {
  var pieces = List<Text>()
  for item in items {
    pieces.push(match item {
      :chord(notes, is_tied) => {
        joined = notes.map(note => note.typed()).join("")
        (if notes.size > 1 { "[{joined}]" } else { joined })
          + lengths[rng.below(lengths.size)]
          + (if is_tied { "-" } else { "" })
          + extras[rng.below(extras.size)]
      }
      :sign(sign) => sign.typed + " "
      :key(name) => if rng.below(2) == 0 { "[K:{name.typed}]" } else { "\nK:{name.typed}\n" }
    })
  }

  pieces
}

// `earlier` is all that's written before the note, with the start of its own chord.
fn shift_of(note: Note, earlier: [Item]) -> Int {
  var is_same_bar = true
  for item in reverse earlier {
    match item {
      :chord(notes, _) => for other in reverse notes {
        if is_same_bar and other.letter() == note.letter() and other.accidental is some(shift) {
          return shift
        }
      }
      :sign(sign) => if sign is not :first | :second { is_same_bar = false }
      :key(name) => return name.sharps.count(note.letter()) - name.flats.count(note.letter())
    }
  }

  panic("music starts with a key")
}

data Heard { step: Int, pitch: Int }

// Returns the pitch that each item strikes, if it strikes one.
fn struck(items: [Item]) -> List<Int?> {
  var pitches = List.filled<Int?>(items.size, none), held: Heard? = none
  for at, item in items {
    :chord(notes, is_tied) = item else continue
    heard = List.filled_by(notes.size, k => {
      note = notes[k]
      if note.accidental is none and held is some(tied) and tied.step == note.step { return tied }
      natural = 60 + 12 * note.step.floor_div(7) + [0, 2, 4, 5, 7, 9, 11][note.step.floor_mod(7)]
      shift = note.accidental else shift_of(note, items[..at] + [:chord(notes[..k], false)])
      Heard { step: note.step, pitch: natural + shift }
    })

    top = heard.sorted_by(one => -one.pitch)[0]
    if held != top { pitches[at] = top.pitch }
    held = if is_tied { top } else { none }
  }

  pitches
}

// Returns the first item that's played again, for the sign at `end`.
fn repeat_start(items: [Item], end: Size) -> Size {
  latest =
    items[..end].find_last_where(item => item is :sign(sign) and (sign.starts() or sign.ends()))
  if latest is some(at) and items[at] is :sign(sign) and sign.starts() { return at + 1 }
  double = items[..end].find_last_where(item => item is :sign(:double | :final | :opening))
  max(latest else -1, double else -1) + 1
}

fn played(items: [Item]) -> List<Int> {
  pitches = struck(items)
  var notes = List<Int>()
  for at, item in items {
    if pitches[at] is some(pitch) { notes.push(pitch) }
    if item is :sign(sign) and sign.ends() {
      for again in repeat_start(items, at)..at {
        if items[again] is :sign(:first) { break }
        if pitches[again] is some(pitch) { notes.push(pitch) }
      }
    }
  }

  notes
}

test "random music is played as the model plays it" (seed: u32) {
  var rng = random.new(seed)
  for _ in 0..10 {
    items = random_music(edit rng)
    text = typed(items, edit rng).join("")
    expect abc.parse_fragment(text, 0).map(pitch => Int(pitch)) == played(items)
  }
}

const slips = [
  "F#", "h", "^ ", "c,'", "f'''", "|3", "[V:1]", "[K:H]", "[C|E]", "[L:1 C|]", "+", "é",
]

test "a slip anywhere in a tune is refused, with its line" (seed: u32) {
  var rng = random.new(seed)
  pieces = typed(random_music(edit rng), edit rng)
  at = rng.between(1, pieces.size)
  before = "X:1\n" + pieces[..at].join("").replace("\nK:", "%\nK:")
  after = pieces[at..].join("").replace("\nK:", "%\nK:")
  for slip in slips {
    expect abc.parse_book("{before} {slip} {after}") fails abc.Refusal.bad_lines([bad])
      and bad.number == before.count("\n") + 1
  }
}
