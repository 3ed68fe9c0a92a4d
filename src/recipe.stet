// Which notes each invented tune has. This is only for proofs: the plain code and the vector code
// both claim to follow it, which is how they're known to agree.
part of invent

// A random number, and the generator after it has been drawn.
spec data Draw { value: Int, rng: Rng }

spec fn draw(rng: Rng, choices: Int) -> Draw {
  opaque

  require 1 <= choices <= 24
  claim 0 <= result.value < choices

  var after = rng
  value = after.below(choices)
  Draw { value, rng: after }
}

// A phrase so far, with the degree that it has come to and the way that it's going.
spec data Walk { degrees: List<Int>, degree: Int, direction: Int, rng: Rng }

spec fn Walk.after_beat(self, register: Register) -> Walk {
  hold = draw(@rng, 24)
  if hold.value == 0 { return Walk { ..self, rng: hold.rng } }

  turn = draw(hold.rng, 3)
  stride = draw(turn.rng, moves.size)
  move = moves[stride.value]
  ahead = if turn.value == 0 { -@direction } else { @direction }
  step = if ahead > 0 { move } else { -move }
  (degree, direction) = if register.has(@degree + step) {
    (@degree + step, ahead)
  } else {
    (@degree - step, -ahead)
  }

  Walk { degrees: @degrees + [degree], degree, direction, rng: stride.rng }
}

spec fn Register.has(self, degree: Int) -> Bool { @low <= degree <= @high }

spec fn walk(rng: Rng, from: Int, register: Register, beats: Int) -> Walk {
  claim result.direction is -1 | 1 and result.degrees.size <= max(beats, 0)
  claim result.degree == (result.degrees.last() else from)
  claim if register.has(from) { register.has(result.degree) }

  if beats > 0 {
    return walk(rng, from, register, beats - 1).after_beat(register)
  }

  way = draw(rng, 2)
  Walk { degrees: [], degree: from, direction: 2 * way.value - 1, rng: way.rng }
}

// Goes on from the last of `earlier`, or starts anywhere.
spec fn walk_on(rng: Rng, earlier: [Int], register: Register, beats: Int) -> Walk {
  if earlier.last() is some(from) { return walk(rng, from, register, beats) }
  start = draw(rng, register.high - register.low + 1)
  walk(start.rng, register.low + start.value, register, beats)
}

spec fn way_home(register: Register, choice: Int) -> [Int] {
  require 0 <= choice < 3

  home = if register.low > 0 { 7 } else { 0 }
  [home + [-1, 1, 2][choice], home, home]
}

// One part of a tune.
spec data Plan { call: List<Int>, answer: List<Int>, ending: List<Int>, rng: Rng }

spec fn plan(rng: Rng, register: Register, beats: Int) -> Plan {
  opaque

  call = walk_on(rng, [], register, beats)
  answer = walk_on(call.rng, call.degrees, register, beats)
  ending = walk_on(answer.rng, call.degrees + answer.degrees + call.degrees, register, beats - 3)
  cadence = draw(ending.rng, 3)
  Plan {
    call: call.degrees,
    answer: answer.degrees,
    ending: ending.degrees + way_home(register, cadence.value),
    rng: cadence.rng,
  }
}

spec fn Plan.degrees(self) -> [Int] { @call + @answer + @call + @ending }

// `mode` and `tonic` are positions in `modes` and `tonics`.
spec data Recipe { beats: Int, mode: Int, tonic: Int, low: Plan, high: Plan }

spec fn recipe(seed: Int, number: Int) -> Recipe {
  dance = draw(random.stream(seed, number), Dance.all.size)
  mode = draw(dance.rng, modes.size)
  tonic = draw(mode.rng, tonics.size)
  beats = 2 * Dance.all[dance.value].notes_in_bar
  low = plan(tonic.rng, low_part, beats)
  Recipe { beats, mode: mode.value, tonic: tonic.value, low, high: plan(low.rng, high_part, beats) }
}

spec fn in_key(degree: Int, tonic: Int, scale: [Int; 7]) -> u8 {
  opaque

  u8((tonic + 12 * degree.floor_div(7) + scale[degree.floor_mod(7)]).floor_mod(256))
}

spec fn is_key(mode: Int, tonic: Int) -> Bool {
  0 <= mode < modes.size and 0 <= tonic < tonics.size
}

spec fn played(degrees: [Int], mode: Int, tonic: Int) -> [u8] {
  require is_key(mode, tonic)

  degrees.map(degree => in_key(degree, tonics[tonic], modes[mode].scale))
}

spec fn Recipe.notes(self) -> [u8] {
  require is_key(@mode, @tonic)

  low = played(@low.degrees(), @mode, @tonic)
  high = played(@high.degrees(), @mode, @tonic)
  low + low + high + high
}

pub spec fn notes_of(seed: Int, number: Int) -> [u8] {
  opaque

  recipe(seed, number).notes()
}
