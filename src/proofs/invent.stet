// How a lane's generator, spot and packed degrees stand for those of the recipe.
part of invent

spec fn state_of(rng: Rng) -> State {
  (a, b, c, d) = rng.stand_in()
  State { a, b, c, d }
}

// The lane hasn't made a draw that the library would reject.
spec fn Streams.is_sure(self, k: Int) -> Bool { 0 <= k < lane_count and @margin[k] >= most_choices }

spec fn Streams.follows(self, k: Int, rng: Rng) -> Bool { @is_sure(k) and @get(k) == state_of(rng) }

proof fn kept_draw(rng: Rng, choices: Int) {
  require 1 <= choices <= most_choices, random.is_unbiased_draw(choices, state_of(rng).draw())

  claim draw(rng, choices).value == random.scale_to_range(choices, state_of(rng).draw())
  claim state_of(draw(rng, choices).rng) == state_of(rng).next()
}

proof fn top_bits_decide(x: u64, choices: Int, product: u64) {
  require 1 <= choices <= most_choices
  require product == (x >> 32) * u64(choices) + (((x & 0xffff_ffff) * u64(choices)) >> 32)

  claim product >> 32 == random.scale_to_range(choices, x)
  claim if product <<% 32 != 0 { random.is_unbiased_draw(choices, x) }
}

spec fn has_drawn(before: Streams, after: Streams, k: Int, choices: Int, value: u64) -> Bool {
  require 0 <= k < lane_count

  x = before.get(k).draw()
  value == random.scale_to_range(choices, x)
    and after.get(k) == before.get(k).next()
    and (not after.is_sure(k) or (before.is_sure(k) and random.is_unbiased_draw(choices, x)))
}

// The draws that `Streams.wander` makes for a beat, without multiplying.
proof fn beat_draws(rng: Rng, first: State) {
  require first == state_of(rng), first.draw() & clear_if_rejected != 0, first.next().draw() != 0

  spec hold = draw(rng, 24)
  spec turn = draw(hold.rng, 3)
  spec stride = draw(turn.rng, 16)
  claim (hold.value == 0) == (first.draw() <= u64.max_value() / 24)
  claim (turn.value == 0) == (first.next().draw() <= u64.max_value() / 3)
  claim moves[stride.value] == move_for(first.next().next().draw())
  claim state_of(hold.rng) == first.next() and state_of(stride.rng) == first.next().next().next()

  choice_of_24_is_kept(first.draw())
  kept_draw(rng, 24)
  kept_draw(hold.rng, 3)
  kept_draw(turn.rng, 16)
}

proof fn choice_of_24_is_kept(x: u64) {
  require x & clear_if_rejected != 0

  claim random.is_unbiased_draw(24, x)
}

// The four bits that are `at` places from the bottom.
spec fn nibble(packed: u64, at: Int) -> Int {
  opaque

  claim 0 <= result < 16

  if 0 <= at < 16 { Int((packed >> (4 * at)) & 15) } else { 0 }
}

spec fn packs(packed: u64, bits: u64, degrees: [Int], register: Register) -> Bool {
  bits == 4 * degrees.size and degrees.size <= 16 and every at, degree in degrees {
    degree == register.low + nibble(packed, degrees.size - 1 - at)
  }
}

proof fn nibble_is_added(packed: u64, added: u64) {
  require added < 16

  claim nibble((packed <<% 4) | added, 0) == added
  claim every at in 1..16 { nibble((packed <<% 4) | added, at) == nibble(packed, at - 1) }
}

spec fn spot_of(so_far: Walk, register: Register) -> Int {
  if so_far.direction > 0 {
    so_far.degree - register.low
  } else {
    32 + register.high - so_far.degree
  }
}

spec fn Lane.follows(self, so_far: Walk, register: Register) -> Bool {
  @state == state_of(so_far.rng)
    and @spot == spot_of(so_far, register)
    and packs(@degrees, @bits, so_far.degrees, register)
}

spec fn Lane.after_beats(self, top: u64, beats: Int) -> Lane {
  claim result.margin <= @margin

  if beats <= 0 { self } else { @after_beats(top, beats - 1).after_beat(top) }
}

proof fn lane_follows_a_beat(lane: Lane, so_far: Walk, register: Register, next: Lane) {
  require lane.follows(so_far, register), register.has(so_far.degree)
  require so_far.direction is -1 | 1, so_far.degrees.size < 16
  require next == lane.after_beat(u64(register.high - register.low)), next.margin >= most_choices

  claim next.follows(so_far.after_beat(register), register)

  beat_draws(so_far.rng, lane.state)
  after = so_far.after_beat(register)
  prove next.state == state_of(after.rng)
  prove register.has(after.degree) and next.spot == spot_of(after, register)
  nibble_is_added(lane.degrees, u64(after.degree - register.low))
}

proof fn lane_follows_a_walk(lane: Lane, rng: Rng, from: Int, register: Register, beats: Int) {
  spec last = lane.after_beats(u64(register.high - register.low), beats)

  require 0 <= beats <= 16, register.has(from), last.margin >= most_choices
  require lane.follows(walk(rng, from, register, 0), register)

  claim last.follows(walk(rng, from, register, beats), register)

  if beats > 0 {
    earlier = lane.after_beats(u64(register.high - register.low), beats - 1)
    lane_follows_a_walk(lane, rng, from, register, beats - 1)
    lane_follows_a_beat(earlier, walk(rng, from, register, beats - 1), register, last)
  }
}

spec fn Phrase.has(self, k: Int, degrees: [Int], register: Register) -> Bool {
  0 <= k < lane_count and packs(@degrees[k], @bits[k], degrees, register)
}

spec fn has_walked(
  streams: Streams,
  phrase: Phrase,
  k: Int,
  whole: Walk,
  register: Register,
) -> Bool {
  streams.follows(k, whole.rng) and phrase.has(k, whole.degrees, register)
}

spec fn has_plan(phrases: [Phrase; 3], k: Int, planned: Plan, register: Register) -> Bool {
  phrases[0].has(k, planned.call, register)
    and phrases[1].has(k, planned.answer, register)
    and phrases[2].has(k, planned.ending, register)
}

spec fn Sketch.follows(self, k: Int, made: Recipe) -> Bool {
  0 <= k < lane_count
    and is_key(made.mode, made.tonic)
    and @mode[k] == made.mode
    and @tonic[k] == made.tonic
    and has_plan(@phrases[0], k, made.low, low_part)
    and has_plan(@phrases[1], k, made.high, high_part)
}

proof fn cadence_is_added(packed: u64, cadence: u64) {
  require cadence < 1 << 12

  claim every at in 0..16 {
    nibble((packed <<% 12) | cadence, at)
      == if at < 3 { nibble(cadence, at) } else { nibble(packed, at - 3) }
  }
}

proof fn rotation_lifts_nibbles(packed: u64, size: Int) {
  require 0 <= size <= 16

  claim every k in 0..size {
    nibble(packed.rotate_right(4 * size % 64), 15 - k) == nibble(packed, size - 1 - k)
  }
}

spec fn Bars.notes(self) -> [u8] { @pitches[..@size.clamp(0, 16)] }

spec fn in_turn(phrases: [Bars; 3], turns: Int) -> [u8] {
  if turns <= 0 { return [] }
  in_turn(phrases, turns - 1) + phrases[[0, 1, 0, 2][(turns - 1) % 4]].notes()
}

// Each tune from `first` up to `end` is listed, and none is listed under the wrong bar size.
spec fn are_sorted_out(lists: [List<Size>], seed: Int, first: Size, end: Size) -> Bool {
  (every number in first..end {
    any list in lists { list.has(Size(number)) }
  })
    and every half_bar, list in lists {
      every number in list { recipe(seed, number).beats == 4 * half_bar }
    }
}

spec fn begins_with(written: [Pitch; most_notes], size: Int, notes: [u8]) -> Bool {
  0 <= size <= most_notes and written[..size] == notes
}

spec fn has_had_all(visitor: any Visitor, seed: Int, numbers: [Size]) -> Bool {
  every number in numbers { visitor.has_had(number, notes_of(seed, number)) }
}
