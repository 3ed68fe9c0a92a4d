// Key signatures, as ABC's `K:` field names them.

// The number of sharps, which is negative for flats.
pub type Key = Int where -7 <= it <= 7

// A signature takes its sharps from the start of this, and its flats from the end.
const fifths = "FCGDAEB"

// A mode has this many more sharps than the major key on the same note.
table mode_sharps(name: Str) -> Int? {
  "lyd"                 => 1
  "" or "maj" or "ion"  => 0
  "mix"                 => -1
  "dor"                 => -2
  "m" or "min" or "aeo" => -3
  "phr"                 => -4
  "loc"                 => -5
  else                  => none
}

// Reads a name such as "G", "F#m", "E Mixolydian" or "none".
pub fn parse(name: Str) -> Key? {
  if name == "none" { return 0 }

  major = (try fifths.find(try name.get(0))) - 1
  (raised, rest) = match name.get(1) {
    some('#') => (1, name[2..])
    some('b') => (-1, name[2..])
    else => (0, name[1..])
  }

  mode = rest.trim_start()
  if not mode.bytes.all(byte => byte.is_letter()) { return none }
  Key.of(major + 7 * raised + (try mode_sharps(mode.first_bytes(3).lower_ascii())))
}

// How many semitones each white key is raised by. The index is its MIDI number, modulo 12.
pub type Shifts = [i8; 12]

pub fn shifts(key: Key) -> Shifts {
  var all = [i8(0); 12]
  for at in 0..7 {
    white_key = (5 + 7 * at) % 12  // These go up in fifths from F.
    all[white_key] = if at < key { 1 } else if at >= 7 + key { -1 } else { 0 }
  }

  all
}
