test parse {
  "C"            => 0
  "none"         => 0
  "Gmaj"         => 1
  "Bb"           => -2
  "F#m"          => 3
  "Bbm"          => -5
  "A M"          => 0
  "Ador"         => 1
  "E Mixolydian" => 3
  "D  MINOR"     => -1
  "C#"           => 7
  "Cb"           => -7
  "FbLyd"        => -7
}

test "an unknown key is refused" {
  expect parse(each("", "H", "HP", "g", "é", "None", "none m", "F##", "Bbb", "B b", "G#", "Fb"))
    is none
  expect parse("D" + each("ma", "mi", "mm", "maj7", " min or", " clef=bass", "mix=c", "♭")) is none
}

// Each mode starts on one degree of a major scale.
const modes = [
  ["maj", "ion"],
  ["dor", "dorian"],
  ["phr", "Phrygian"],
  ["lyd", "LYD"],
  ["mix", "mixo"],
  ["m", "aeolian"],
  ["loc", "Locrian"],
]

const white_keys = [0, 2, 4, 5, 7, 9, 11]

test "every key's signature gives its mode's scale, if single sharps or flats can" {
  (letter, degree, raised) = (each(0..7), each(0..7), each(-1, 0, 1))
  name = "CDEFGAB"[letter..letter + 1] + ["b", "", "#"][raised + 1] + modes[degree][each(0, 1)]

  var needed = [0; 12]
  for step in 0..7 {
    white_key = white_keys[(letter + step) % 7]
    wanted = white_keys[letter] + raised + white_keys[(degree + step) % 7] - white_keys[degree]
    needed[white_key] = (wanted - white_key + 6).floor_mod(12) - 6
  }

  if needed.all(shift => shift.abs() <= 1) {
    expect parse(name) is some(key) and shifts(key).map(shift => Int(shift)) == needed
  } else {
    expect parse(name) is none
  }
}
