// Invents the notes that `tune` does, for eight tunes at a time, with one in each vector lane.
part of invent

const lane_count = 8
type Row = [u64; lane_count]
const lane_numbers: Row = [0, 1, 2, 3, 4, 5, 6, 7]

// A `random.stream` for each lane. That's xoshiro256**, seeded by SplitMix64, and the library
// promises that its numbers won't change.
//
// `Rng.below(n)` draws again if the low half of its product is below 2^64 % n, which almost never
// happens. The lanes don't, so they may have gone astray if `margin` falls below `most_choices`.
type Streams { a: Row, b: Row, c: Row, d: Row, margin: Row }

// Returns one of the four words that a stream starts with.
inline fn seed_word(seed: Int, number: u64, word: u64) -> u64 {
  var z = u64.wrap(seed) +% (number *% 4 +% word +% 1) *% 0x9e37_79b9_7f4a_7c15
  z = (z ^ (z >> 30)) *% 0xbf58_476d_1ce4_e5b9
  z = (z ^ (z >> 27)) *% 0x94d0_49bb_1331_11eb
  z ^ (z >> 31)
}

inline fn State.new(seed: Int, number: u64) -> State {
  claim result == state_of(random.stream(seed, Int.wrap(number)))

  State {
    a: seed_word(seed, number, 0),
    b: seed_word(seed, number, 1),
    c: seed_word(seed, number, 2),
    d: seed_word(seed, number, 3),
  }
}

inline fn Streams.new(seed: Int, numbers: Row) -> Streams {
  claim every k in 0..lane_count { result.follows(k, random.stream(seed, Int.wrap(numbers[k]))) }

  unset = [u64.max_value(); lane_count]
  var streams = Streams { a: unset, b: unset, c: unset, d: unset, margin: unset }
  for k in 0..lane_count { streams.set(k, State.new(seed, numbers[k])) }
  streams
}

// One lane's generator.
data State { a: u64, b: u64, c: u64, d: u64 }

inline fn State.draw(self) -> u64 { (@b *% 5).rotate_left(7) *% 9 }

inline fn State.next(self) -> State {
  State { a: @a ^ @d ^ @b, b: @b ^ @c ^ @a, c: @c ^ @a ^ (@b <<% 17), d: (@d ^ @b).rotate_left(45) }
}

inline fn Streams.get(self, k: Int) -> State { State { a: @a[k], b: @b[k], c: @c[k], d: @d[k] } }

inline fn Streams.set(edit self, k: Int, state: State) {
  (@a[k], @b[k], @c[k], @d[k]) = (state.a, state.b, state.c, state.d)
}

const most_choices = 24

inline fn Streams.below(edit self, n: Int) -> Row {
  require 1 <= n <= most_choices
  claim every k in 0..lane_count { has_drawn(old self, self, k, n, result[k]) }

  var row = [u64(0); lane_count]
  for k in 0..lane_count {
    invariant every done in 0..k { has_drawn(old self, self, done, n, row[done]) }
    invariant every left in k..lane_count {
      @get(left) == (old self).get(left) and @margin[left] == (old @margin)[left]
    }

    x = @get(k).draw()
    @set(k, @get(k).next())
    product = (x >> 32) * u64(n) + (((x & 0xffff_ffff) * u64(n)) >> 32)  // These are its top bits.
    proof top_bits_decide(x, n, product)
    row[k] = product >> 32
    @margin[k] = min(@margin[k], product <<% 32)
  }

  row
}

// Up to 16 degrees of the scale for each lane, in four bits each, counted from the register's
// lowest. The last degree is in the lowest bits, and `bits` is how many are in use.
data Phrase { degrees: Row, bits: Row }

inline fn Phrase.last(self) -> Row {
  claim every k in 0..lane_count { result[k] == nibble(@degrees[k], 0) }

  var row = @degrees
  for k in 0..lane_count { row[k] &= 15 }
  row
}

fn pack(numbers: [Int]) -> u64 {
  var packed: u64 = 0
  for at, n in numbers { packed |= u64(n) << (4 * at) }
  packed
}

const packed_moves = pack(moves)

// A choice of 24 only rejects a draw whose low 61 bits are 0 or 0x0aaa_aaaa_aaaa_aaab. Neither has
// any of these bits.
const clear_if_rejected: u64 = 0x1555_5555_5555_5554

inline fn move_for(x: u64) -> u64 {
  claim result == moves[Int(x >> 60)]

  (packed_moves >> Int((x >> 58) & 60)) & 15
}

// One lane of a phrase that's being invented. `top` is its register's highest degree.
//
// Its spot is its degree on the way up, and `32 + top` less that on the way down. So a move always
// adds to it, and has gone too far if its low five bits are past `top`.
data Lane { state: State, margin: u64, spot: u64, degrees: u64, bits: u64 }

inline fn lane_of(streams: Streams, spots: Row, phrase: Phrase, k: Int) -> Lane {
  Lane {
    state: streams.get(k),
    margin: streams.margin[k],
    spot: spots[k],
    degrees: phrase.degrees[k],
    bits: phrase.bits[k],
  }
}

inline fn Lane.after_beat(self, top: u64) -> Lane {
  first = @state
  second = first.next()
  third = second.next()
  is_held = first.draw() <= u64.max_value() / 24
  turns = second.draw() <= u64.max_value() / 3
  move = move_for(third.draw())

  mirror = 32 +% top
  ahead = if turns { mirror -% @spot } else { @spot }
  spot = (if (ahead +% move) & 31 > top { mirror -% ahead } else { ahead }) +% move
  longer = (@degrees <<% 4) | min(spot, mirror -% spot)
  Lane {
    state: if is_held { second } else { third.next() },
    // A choice of three only rejects a draw of 0, and a choice of 16 rejects nothing.
    margin: min(@margin, min(first.draw() & clear_if_rejected, second.draw())),
    spot: if is_held { @spot } else { spot },
    degrees: if is_held { @degrees } else { longer },
    bits: if is_held { @bits } else { @bits +% 4 },
  }
}

inline fn Streams.beat(edit self, edit spots: Row, edit phrase: Phrase, top: u64) {
  claim every k in 0..lane_count {
    lane_of(self, spots, phrase, k) == lane_of(old self, old spots, old phrase, k).after_beat(top)
  }

  for k in 0..lane_count {
    lane = lane_of(self, spots, phrase, k).after_beat(top)
    @set(k, lane.state)
    (@margin[k], spots[k]) = (lane.margin, lane.spot)
    (phrase.degrees[k], phrase.bits[k]) = (lane.degrees, lane.bits)
  }
}

inline fn Streams.wander(edit self, from: Row, register: Register, beats: Int) -> Phrase {
  proved require 0 <= beats <= 16
  claim every k in 0..lane_count { (old self).is_sure(k) or not @is_sure(k) }
  claim every k in 0..lane_count {
    every rng: Rng {
      start = register.low + from[k]
      if @is_sure(k) and (old self).follows(k, rng) and register.has(start) {
        has_walked(self, result, k, walk(rng, start, register, beats), register)
      }
    }
  }

  top = u64(register.high - register.low)
  var phrase = Phrase { degrees: [0; lane_count], bits: [0; lane_count] }
  var spots = @below(2)
  for k in 0..lane_count {
    spots[k] = if spots[k] == 0 { (32 + top) -% from[k] } else { from[k] }
  }

  spec first = range_list(0, lane_count).map(k => lane_of(self, spots, phrase, k))
  for beat in 0..beats {
    invariant every k in 0..lane_count {
      lane_of(self, spots, phrase, k) == first[k].after_beats(top, beat)
    }

    @beat(edit spots, edit phrase, top)
  }

  prove every k in 0..lane_count {
    every rng: Rng {
      if @is_sure(k) and (old self).follows(k, rng) and from[k] <= top {
        has_walked(self, phrase, k, walk(rng, register.low + from[k], register, beats), register)
      }
    }
  } by {
    kept_draw(rng, 2)
    lane_follows_a_walk(first[k], rng, register.low + from[k], register, beats)
  }

  phrase
}

const registers = [low_part, high_part]

// The three ways for each register's part to come home, in 16 bits each.
const cadences = registers.map(register => {
  home = (if register.low > 0 { 7 } else { 0 }) - register.low
  pack([-1, 1, 2].flat_map(step => [home, home, home + step, 0]))
})

inline fn Phrase.come_home(edit self, at: Int, choice: Row) {
  proved require 0 <= at < 2 and every k in 0..lane_count { choice[k] < 3 }
  claim every k in 0..lane_count {
    every degrees: List<Int> {
      if (old self).has(k, degrees, registers[at]) and degrees.size <= 13 {
        @has(k, degrees + way_home(registers[at], Int(choice[k])), registers[at])
      }
    }
  } by {
    cadence_is_added((old @degrees)[k], cadence_for(at, choice[k]))
  }

  for k in 0..lane_count {
    @degrees[k] = (@degrees[k] << 12) | cadence_for(at, choice[k])
    @bits[k] += 12
  }
}

inline fn cadence_for(at: Int, choice: u64) -> u64 {
  proved require 0 <= at < 2 and choice < 3
  claim result < 1 << 12 and packs(result, 12, way_home(registers[at], Int(choice)), registers[at])

  (cadences[at] >> Int((choice <<% 4) & 63)) & 0xffff
}

// Returns the call, the answer and the ending of the part that's in `registers[at]`.
inline fn Streams.part(edit self, at: Int, beats: Int) -> [Phrase; 3]? {
  proved require 0 <= at < 2 and 3 <= beats <= 16
  claim every k in 0..lane_count { (old self).is_sure(k) or not @is_sure(k) }
  claim every k in 0..lane_count {
    every rng: Rng {
      planned = plan(rng, registers[at], beats)
      if result is some(phrases) and @is_sure(k) and (old self).follows(k, rng) {
        @follows(k, planned.rng) and has_plan(phrases, k, planned, registers[at])
      }
    }
  }

  register = registers[at]
  start = @below(register.high - register.low + 1)
  spec started = self
  call = @wander(start, register, beats)
  spec called = self
  answer = @wander(call.last(), register, beats)
  spec answered = self
  var ending = @wander(call.last(), register, beats - 3)
  spec (ended, open_ending) = (self, ending)
  choice = @below(3)
  ending.come_home(at, choice)
  if least(call.bits) == 0 { return none }  // The answer would draw a note to start from.

  prove every k in 0..lane_count {
    every rng: Rng {
      if @is_sure(k) and (old self).follows(k, rng) {
        @follows(k, plan(rng, register, beats).rng)
          and has_plan([call, answer, ending], k, plan(rng, register, beats), register)
      }
    }
  } by {
    from = draw(rng, register.high - register.low + 1)
    kept_draw(rng, register.high - register.low + 1)
    prove started.follows(k, from.rng) and start[k] == from.value
    first = walk(from.rng, register.low + start[k], register, beats)
    prove has_walked(called, call, k, first, register)
    prove first.degrees.size > 0 and first.degree == register.low + call.last()[k]
    second = walk(first.rng, first.degree, register, beats)
    prove has_walked(answered, answer, k, second, register)
    third = walk(second.rng, first.degree, register, beats - 3)
    prove has_walked(ended, open_ending, k, third, register)
    kept_draw(third.rng, 3)
    prove ending.has(k, third.degrees + way_home(register, Int(choice[k])), register)
    unfold plan(rng, register, beats)
  }

  [call, answer, ending]
}

// The pitch of each degree, for each mode, tonic and register in turn.
const pitch_tables = modes.flat_map(mode => tonics.flat_map(tonic => registers.map(register => {
  var pitches = [Pitch(tonic); 16]
  for k in 0..16 { pitches[k] = pitch_of(register.low + k, tonic, mode.scale) }
  pitches
})))

// `phrases` has each part's call, answer and ending.
data Sketch { mode: Row, tonic: Row, phrases: [[Phrase; 3]; 2] }

// Returns none in the rare cases that only `tune` gets right. The tunes all have `beats` beats in a
// phrase.
inline fn sketch(seed: Int, numbers: Row, beats: Int) -> Sketch? {
  proved require 3 <= beats <= 16
  claim every k in 0..lane_count {
    made = recipe(seed, Int.wrap(numbers[k]))
    if result is some(tunes) and made.beats == beats { tunes.follows(k, made) }
  }

  var streams = Streams.new(seed, numbers)
  _ = streams.below(Dance.all.size)
  spec danced = streams
  mode = streams.below(modes.size)
  spec moded = streams
  tonic = streams.below(tonics.size)
  spec keyed = streams
  low = try streams.part(0, beats)
  spec halfway = streams
  high = try streams.part(1, beats)
  if least(streams.margin) < most_choices { return none }

  tunes = Sketch { mode, tonic, phrases: [low, high] }
  prove every k in 0..lane_count {
    if recipe(seed, Int.wrap(numbers[k])).beats == beats {
      tunes.follows(k, recipe(seed, Int.wrap(numbers[k])))
    }
  } by {
    first = random.stream(seed, Int.wrap(numbers[k]))
    second = draw(first, Dance.all.size).rng
    third = draw(second, modes.size).rng
    fourth = draw(third, tonics.size).rng
    prove keyed.is_sure(k)
    kept_draw(first, Dance.all.size)
    prove danced.follows(k, second)
    kept_draw(second, modes.size)
    prove moded.follows(k, third)
    kept_draw(third, tonics.size)
    prove keyed.follows(k, fourth)
    prove halfway.follows(k, plan(fourth, low_part, beats).rng)
  }

  tunes
}

inline fn least(row: Row) -> u64 {
  claim every k in 0..lane_count { result <= row[k] }

  var lowest = u64.max_value()
  for k in 0..lane_count { lowest = min(lowest, row[k]) }
  lowest
}

const most_notes = 256

inline fn pitch_table(mode: Int, tonic: Int, at: Int) -> [Pitch; 16] {
  claim if is_key(mode, tonic) and 0 <= at < 2 {
    every k in 0..16 {
      result[k] == in_key(registers[at].low + k, tonics[tonic], modes[mode].scale)
    }
  }

  pitch_tables[2 * (mode * tonics.size + tonic) + at]
}

// Looks up some packed degrees in order, and leaves rubbish after them.
inline fn unpack(packed: u64, bits: u64, table: [Pitch; 16]) -> [Pitch; 16] {
  spec size = Int(bits / 4)
  claim if bits % 4 == 0 and size <= 16 {
    every k in 0..size { result[k] == table[nibble(packed, size - 1 - k)] }
  }

  first_on_top = packed.rotate_right(Int(bits % 64))
  proof if bits % 4 == 0 and size <= 16 { rotation_lifts_nibbles(packed, size) }
  degrees = spread(first_on_top)
  var pitches = table
  for k in 0..16 { pitches[k] = table[degrees[k] & 15] }
  pitches
}

// Puts each four bits at the bottom of a byte, starting with the top ones.
inline fn spread(packed: u64) -> [u8; 16] {
  claim every k in 0..16 { result[k] & 15 == nibble(packed, 15 - k) }

  var halves = [u8(0); 16], degrees = [u8(0); 16]
  halves.store_le64(0, packed)
  halves.store_le64(8, packed >> 4)
  for k in 0..16 { degrees[k] = halves[15 - k % 2 * 8 - k / 2] }
  degrees
}

// A phrase's notes are the first `size` of these.
data Bars { pitches: [Pitch; 16], size: Int }

inline fn Phrase.bars(self, lane: Int, table: [Pitch; 16]) -> Bars {
  Bars { pitches: unpack(@degrees[lane], @bits[lane], table), size: Int(@bits[lane] / 4) }
}

// Adds a part, played twice, to the first `size` notes.
inline fn write_part(phrases: [Bars; 3], edit notes: [Pitch; most_notes], edit size: Size) {
  proved require size <= most_notes and every bars in phrases { 0 <= bars.size <= 16 }
  spec once = phrases[0].notes() + phrases[1].notes() + phrases[0].notes() + phrases[2].notes()
  claim size <= most_notes and notes[..size] == (old notes)[..old size] + once + once by {
    unfold in_turn(phrases, 8) 9
  }

  // Each phrase writes over what the one before it didn't need.
  for turn in 0..8 {
    invariant size <= most_notes
      and notes[..size] == (old notes)[..old size] + in_turn(phrases, turn)

    bars = phrases[[0, 1, 0, 2][turn % 4]]
    notes[size..size + 16].copy_from(bars.pitches)
    size += bars.size
  }
}

inline fn Sketch.part(self, lane: Int, at: Int) -> [Bars; 3] {
  claim every made: Recipe {
    if @follows(lane, made) {
      (every bars in result { 0 <= bars.size <= 16 })
        and result[0].notes() + result[1].notes() + result[0].notes() + result[2].notes()
          == played((if at == 0 { made.low } else { made.high }).degrees(), made.mode, made.tonic)
    }
  } by {
    planned = if at == 0 { made.low } else { made.high }
    prove result[0].notes() == played(planned.call, made.mode, made.tonic)
    prove result[1].notes() == played(planned.answer, made.mode, made.tonic)
    prove result[2].notes() == played(planned.ending, made.mode, made.tonic)
  }

  table = pitch_table(Int(@mode[lane]), Int(@tonic[lane]), at)
  phrases = @phrases[at]
  [phrases[0].bars(lane, table), phrases[1].bars(lane, table), phrases[2].bars(lane, table)]
}

// Writes out one lane's tune, and returns its size.
inline fn Sketch.write(
  self,
  lane: Int,
  edit notes: [Pitch; most_notes],
  made: ProofOnly<Recipe>,
) -> Size {
  proved require @follows(lane, made)
  claim result <= most_notes and notes[..result] == made.notes()

  var size: Size = 0
  write_part(@part(lane, 0), edit notes, edit size)
  write_part(@part(lane, 1), edit notes, edit size)
  size
}

const half_bars = Dance.all.map(dance => dance.notes_in_bar / 2)

// Returns half of how many notes are in a bar, for the tunes from `start` on.
inline fn half_bars_from(seed: Int, start: Size) -> [Int; lane_count] {
  claim every k in 0..lane_count { recipe(seed, start + k).beats == 4 * result[k] } by {
    kept_draw(random.stream(seed, start + k), Dance.all.size)
  }

  var numbers = [u64(0); lane_count], sizes = [0; lane_count]
  for k in 0..lane_count { numbers[k] = u64(start) +% lane_numbers[k] }
  var streams = Streams.new(seed, numbers)
  dances = streams.below(Dance.all.size)
  for k in 0..lane_count { sizes[k] = half_bars[Int(dances[k])] }
  sizes
}

// Returns the tunes' numbers, listed by half of how many notes they have in a bar.
inline fn by_bar_size(seed: Int, first: Size, end: Size) -> List<List<Size>> {
  claim result.size == 5 and are_sorted_out(result, seed, first, end)

  var lists = List.filled(5, List<Size>())
  for start in first..end by lane_count {
    invariant are_sorted_out(lists, seed, first, Size(start))

    sizes = half_bars_from(seed, start)
    for number in start..min(start + lane_count, end) {
      invariant are_sorted_out(lists, seed, first, Size(number))

      lists[sizes[number - start]].push(number)
    }
  }

  lists
}

// Passes on up to eight tunes that have `beats` beats in a phrase. `notes` is scratch space.
inline fn each_in_group(
  seed: Int,
  group: [Size],
  beats: Int,
  edit notes: [[Pitch; most_notes]; lane_count],
  edit visitor: any Visitor,
) {
  proved require 1 <= group.size <= lane_count
  proved require every number in group { recipe(seed, number).beats == beats }
  claim visitor.extends(old visitor) and has_had_all(visitor, seed, group)

  var numbers = [u64(0); lane_count], sizes = [Size(0); lane_count]
  for lane, number in group { numbers[lane] = u64(number) }
  if sketch(seed, numbers, beats) is some(tunes) {
    for lane, number in group {
      invariant every k in 0..lane { begins_with(notes[k], sizes[k], notes_of(seed, group[k])) }

      sizes[lane] = tunes.write(lane, edit notes[lane], proof_only(recipe(seed, number)))
    }

    for lane, number in group {
      invariant visitor.extends(old visitor) and has_had_all(visitor, seed, group[..lane])

      visitor.add(number, notes[lane], sizes[lane])
    }
  } else {
    for lane, number in group {
      invariant visitor.extends(old visitor) and has_had_all(visitor, seed, group[..lane])

      plain = tune(seed, number).notes
      visitor.add(number, plain, plain.size)
    }
  }
}

// Passes on each tune from `first` up to `end`, in some order, with its number as its id.
pub simd fn each_melody(seed: Int, first: Size, end: Size, edit visitor: any Visitor) {
  claim visitor.extends(old visitor)
  claim every number in first..end { visitor.has_had(number, notes_of(seed, number)) }

  simd512.enable()
  var notes = [[Pitch(60); most_notes]; lane_count]
  lists = by_bar_size(seed, first, end)
  for half_bar, list in lists {
    for at in 0..list.size by lane_count {
      invariant visitor.extends(old visitor) and has_had_all(visitor, seed, list[..at])
      invariant every done in lists[..half_bar] { has_had_all(visitor, seed, done) }

      each_in_group(
        seed,
        list[at..].first_items(lane_count),
        4 * half_bar,
        edit notes,
        edit visitor,
      )
    }
  }
}
