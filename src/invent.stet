// Invents dance tunes. Each has two parts of eight bars, and each part is played twice.
part invent_lanes, recipe, proofs/invent

import parallel
import random { Rng }
import cpu/simd512
import ./collection { Tune }
import ./melody { Pitch }
import ./visitor { Visitor }

pub const tune_count = 20_000

table Dance | notes_in_bar: Int {
  reel      | 8
  hornpipe  | 8
  jig       | 6
  polka     | 4
}

table Mode   | scale: [Int; 7] {
  major      | [0, 2, 4, 5, 7, 9, 11]
  mixolydian | [0, 2, 4, 5, 7, 9, 10]
  dorian     | [0, 2, 3, 5, 7, 9, 10]
  minor      | [0, 2, 3, 5, 7, 8, 10]
}

// Major is listed most often, since it's the commonest.
const modes: List<Mode> = [:major, :major, :major, :mixolydian, :dorian, :dorian, :minor]
const tonics: List<Int> = [62, 62, 64, 67, 67, 69]  // These are D, E, G and A.

// How many degrees of the scale a tune moves at once. Most moves are steps and thirds.
const moves: List<Int> = [0, 0, 1, 1, 1, 1, 1, 1, 1, 1, 2, 2, 2, 2, 3, 4]

fn pick<T: Copy>(edit rng: Rng, choices: [T]) -> T {
  require choices.size > 0

  choices[rng.below(choices.size)]
}

// The degrees of the scale that a part keeps to. 0 is the tonic, and 7 is the octave above it.
data Register { low: Int, high: Int } where (low, high) is (-3, 7) | (1, 10)

const low_part = Register { low: -3, high: 7 }
const high_part = Register { low: 1, high: 10 }

// Walks on from the last of `degrees` for some beats. Now and then a note is held for two.
fn wander(edit rng: Rng, edit degrees: List<Int>, register: Register, beats: Int) {
  spec whole = walk_on(old rng, old degrees, register, beats)
  claim degrees == old degrees + whole.degrees and identical(rng, whole.rng)

  var degree = degrees.last() else rng.between(register.low, register.high)
  spec (start, from) = (rng, degree)
  var direction = pick(edit rng, [-1, 1])
  for beat in 0..beats {
    spec so_far = walk(start, from, register, beat)

    invariant degrees == old degrees + so_far.degrees and identical(rng, so_far.rng)
    invariant degree == so_far.degree and direction == so_far.direction

    if rng.below(24) == 0 { continue }
    if rng.below(3) == 0 { direction = -direction }
    move = pick(edit rng, moves)
    if not (register.low <= degree + direction * move <= register.high) { direction = -direction }
    degree += direction * move
    degrees.push(degree)
  }
}

// A part is a call, an answer, the call again and an ending that comes home to the tonic.
fn part(edit rng: Rng, dance: Dance, register: Register) -> List<Int> {
  spec planned = plan(old rng, register, 2 * dance.notes_in_bar)
  claim result == planned.degrees() and identical(rng, planned.rng)

  var degrees = List<Int>()
  wander(edit rng, edit degrees, register, 2 * dance.notes_in_bar)
  call = copy degrees
  wander(edit rng, edit degrees, register, 2 * dance.notes_in_bar)
  degrees.extend(call)
  wander(edit rng, edit degrees, register, 2 * dance.notes_in_bar - 3)
  home = if register.low > 0 { 7 } else { 0 }
  degrees.extend([home + pick(edit rng, [-1, 1, 2]), home, home])
  degrees
}

const adjectives: List<Str> = [
  "Merry", "Lonesome", "Drowsy", "Silver", "Crooked", "Jolly", "Wandering", "Barefoot", "Rambling",
  "Frosty", "Golden", "Hungry", "Bashful", "Whistling", "Tipsy", "Bonny", "Ragged", "Nimble",
  "Stubborn", "Weary", "Lucky", "Red-Haired", "Dancing", "Old", "Wild", "Contrary", "Gallant",
  "Muddy", "Laughing", "Sleepless", "Little", "Forgetful",
]

const nouns: List<Str> = [
  "Blacksmith", "Maid", "Piper", "Sailor", "Hare", "Lark", "Miller", "Widow", "Cobbler", "Fox",
  "Ploughboy", "Goat", "Weaver", "Ferryman", "Landlady", "Heron", "Tailor", "Pony", "Drover",
  "Blackbird", "Fiddler", "Bride", "Peddler", "Otter", "Shepherd", "Gander", "Soldier", "Cooper",
  "Salmon", "Parson", "Wren", "Beekeeper",
]

const places: List<Str> = [
  "Sligo", "Kilrush", "Lerwick", "Mabou", "Galax", "Ennis", "Donegal", "Inverness", "Tulla",
  "Ballina", "Dingle", "Antrim", "Orkney", "Cork", "Skye", "Boston", "Judique", "Athlone",
  "Hexham", "Doolin",
]

// Every tune has its own three words. The stride is a prime that doesn't divide their count.
fn title(edit rng: Rng, number: Size, dance: Dance) -> Text {
  words = number * 7919 % (adjectives.size * nouns.size * places.size)
  adjective = adjectives[words % adjectives.size]
  noun = nouns[words / adjectives.size % nouns.size]
  place = places[words / adjectives.size / nouns.size]
  match rng.below(3) {
    0 => "The {adjective} {noun} of {place} ({dance.name})"
    1 => "The {adjective} {place} {noun} ({dance.name})"
    else => "The {adjective} {noun}'s Trip to {place} ({dance.name})"
  }
}

fn pitch_of(degree: Int, tonic: Int, scale: [Int; 7]) -> Pitch {
  claim result == in_key(degree, tonic, scale)

  Pitch(tonic + 12 * degree.floor_div(7) + scale[degree.floor_mod(7)])
}

// A change to the notes has to be made in invent_lanes.stet and recipe.stet too.
pub fn tune(seed: Int, number: Size) -> Tune {
  claim result.notes == notes_of(seed, number)

  var rng = random.stream(seed, number)
  dance = pick(edit rng, Dance.all)
  scale = pick(edit rng, modes).scale
  tonic = pick(edit rng, tonics)
  var notes = List<Pitch>()
  spec made = recipe(seed, number)
  spec low = played(made.low.degrees(), made.mode, made.tonic)
  spec high = played(made.high.degrees(), made.mode, made.tonic)
  spec start = rng
  for at, register in [low_part, high_part] {
    invariant if at == 0 { notes.is_empty() and identical(rng, start) }
    invariant if at == 1 { notes == low + low and identical(rng, made.low.rng) }
    invariant if at == 2 { notes == low + low + high + high }

    pitches = part(edit rng, dance, register).map(degree => pitch_of(degree, tonic, scale))
    prove pitches == if at == 0 { low } else { high }
    notes.extend(pitches)
    notes.extend(pitches)
  }

  Tune { title: title(edit rng, number, dance), notes }
}

// The same seed always gives the same tunes, and a smaller count gives the first of them.
pub fn tunes(seed: Int, count: Size = tune_count) -> List<Tune> {
  parallel.filled_by(count, number => tune(seed, Size(number)))
}
