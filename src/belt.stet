// Carries 512 tunes past the sieves, 16 notes at a time, with one tune in each bit of a vector.
//
// A lane takes a new tune as soon as its last one has ended, so lengths needn't match.
part proofs/belt, proofs/belt_view

import masks
import cpu/simd512
import ./alignment { points_at }
import ./melody { Interval }
import ./tile { Column, Tile, piece_size }

pub const word_count = 8
pub const lane_count = 64 * word_count
const tile_count = lane_count / tile.lane_count

// One bit for each lane.
pub type Bits = [u64; word_count]
pub const no_bits: Bits = [0; word_count]
pub const all_bits: Bits = [u64.max_value(); word_count]

pub spec fn is_set(bits: Bits, lane: Int) -> Bool {
  0 <= lane < lane_count and has_bit(bits[lane / 64], lane % 64)
}

// The sieves only look at an interval's low five bits, which can only make tunes seem more alike.
const plane_count = 5
pub const class_count = 32
pub type Class = u8 where it < class_count

pub fn class_of(interval: Int) -> Class { Class(interval.floor_mod(class_count)) }

// For each note of a piece, the lanes whose interval there is in a class, and those where it's at
// most a semitone from it.
pub data Likeness { same: [Bits; piece_size], near: [Bits; piece_size] }

// What a sieve gives for pairing the class with a lane's interval at note n.
pub spec fn Likeness.points(self, lane: Int, n: Int) -> Int {
  if not (0 <= n < piece_size) { return -1 }
  if is_set(@same[n], lane) { 2 } else if is_set(@near[n], lane) { 0 } else { -1 }
}

// What the sieves see of each lane's next 16 notes. `continuing` has the lanes that are partway
// through a tune. Before a tune's first interval and after its last, there may be any others.
pub data View { likenesses: List<Likeness>, positions: [u8; class_count], continuing: Bits }

// The classes that the belt wasn't made for share a last item, which has no lanes.
pub inline fn View.likeness(self, class: Class) -> read Likeness { @likenesses[@positions[class]] }

pub spec fn View.points(self, class: Class, lane: Int, n: Int) -> Int {
  claim -1 <= result <= 2

  if @positions[class] < @likenesses.size {
    @likenesses[@positions[class]].points(lane, n)
  } else {
    -1
  }
}

// The lane has the tune's notes from `start` on, and no pair seems to earn less than it does.
pub spec fn View.shows(
  self,
  lane: Int,
  fragment: [Interval],
  tune: [Interval],
  start: Int,
) -> Bool {
  start >= 0 and is_set(@continuing, lane) == (start > 0) and every i in 0..fragment.size {
    every n in 0..piece_size {
      points_at(fragment, tune, i, start + n - 1) <= @points(class_of(fragment[i]), lane, n)
    }
  }
}

// Eight bits for each lane. They start as a byte in its tile's row, and end as a bit in each row.
type Planes = [Bits; 8]

// Each lane's note before the piece that's next in view, by its tile.
type LastNotes = [Column; tile_count]

// The pieces for one step. Lane n is in tile n % 8. `ending` has the lanes whose tunes end there.
data Slot { tiles: [Tile; tile_count], ending: Bits }

const empty_slot = Slot { tiles: [[0; 1024]; tile_count], ending: no_bits }

// The belt takes 512 bytes for each note of its longest tune. Longer ones have to go around it.
pub const most_notes = 1024

// A tune that's on the belt. It went on after `start` steps.
pub spec data Rider { id: Int, notes: List<u8>, start: Int }

pub type Belt {
  pub readonly view: View,
  pub readonly classes: List<Class>,  // The view is only filled in for these.
  slots: List<Slot>,                  // This is a ring, whose size is a power of two.
  now: Size = 0,                      // The number of steps so far.
  free: Bits = all_bits,
  free_count: Size = lane_count,
  ids: List<Size>,
  sizes: List<u16>,
  last_notes: LastNotes = [[0; tile.lane_count]; tile_count],

  // These are scratch, with an item for each note of a piece.
  columns: List<Planes>,
  highs: List<[Bits; 4]>,  // The lanes that have each value of a class's high two bits.

  riders: ProofOnly<List<Rider?>> = proof_only(range_list(0, lane_count).map(_ => nobody())),
  pub readonly is_stepping: ProofOnly<Bool> = proof_only(false),
}
  claim @view.likenesses.size == @classes.size + 1
  claim every class in @classes { @classes.get(@view.positions[class]) == class }
  claim @slots.size is 16 | 32 | 64
  claim @ids.size == lane_count and @sizes.size == lane_count and @riders.size == lane_count
  claim every lane in 0..lane_count {
    is_set(@free, lane) == (@riders[lane] is none) and carries(@slots, @now, lane, @riders[lane])
  }
  claim every lane in 0..lane_count {
    if @riders[lane] is some(rider) {
      @ids[lane] == rider.id
        and @sizes[lane] == rider.notes.size
        and is_set(@view.continuing, lane) == (rider.start < @now)
    } else {
      not is_set(@view.continuing, lane)
    }
  }
  claim every lane in 0..lane_count {
    has_last_note(@last_notes, @now + Int(@is_stepping), lane, @riders[lane])
  }

pub spec fn Belt.rider(self, lane: Int) -> Rider? {
  if 0 <= lane < lane_count { @riders[lane] } else { none }
}

// How many of a rider's notes the earlier steps have shown.
pub spec fn Belt.shown(self, rider: Rider) -> Int { piece_size * (@now - rider.start) }

// This step is the rider's last.
pub spec fn Belt.is_ending(self, rider: Rider) -> Bool {
  @shown(rider) + piece_size >= rider.notes.size
}

pub fn Belt.new(take classes: List<Class>) -> Belt {
  claim every lane in 0..lane_count { result.rider(lane) is none }
  claim result.classes == old classes and not result.is_stepping

  unlike = Likeness { same: [no_bits; piece_size], near: [no_bits; piece_size] }
  var positions = [u8(classes.size); class_count]
  for at, class in classes {
    invariant every done in classes[..at] { classes.get(positions[done]) == done }

    positions[class] = u8(at)
  }

  Belt {
    view: View {
      likenesses: List.filled(classes.size + 1, unlike),
      positions,
      continuing: no_bits,
    },
    classes,
    slots: List.filled(16, empty_slot),
    ids: List.filled(lane_count, 0),
    sizes: List.filled(lane_count, 0),
    columns: List.filled(piece_size, [no_bits; tile_count]),
    highs: List.filled(piece_size, [no_bits; 4]),
  }
}

pub fn Belt.is_empty(self) -> Bool {
  claim if result {
    every lane in 0..lane_count { @rider(lane) is none }
  }

  @free == all_bits
}

// The ring can only grow while it's empty.
pub fn Belt.has_room(self, size: Size) -> Bool {
  (@free_count > 0 and size <= @slots.size * piece_size) or @is_empty()
}

// The tune has taken a free lane, and the other lanes are as they were.
pub spec fn is_loaded(before: Belt, after: Belt, id: Int, notes: [u8]) -> Bool {
  after.now == before.now and after.classes == before.classes and any lane in 0..lane_count {
    before.rider(lane) is none
      and after.riders == before.riders.with_item_at(lane, Rider { id, notes, start: before.now })
  }
}

// Only the first `size` notes are the tune's. It's quicker if there are 15 more.
pub inline fn Belt.load(edit self, id: Size, notes: [u8], size: Size) {
  require 0 < size <= min(notes.size, most_notes), @has_room(size)
  proved require not @is_stepping

  claim is_loaded(old self, self, id, notes[..size]) and not @is_stepping

  while size > @slots.size * piece_size { @slots.grow_by(@slots.size, empty_slot) }

  lane = take_first(edit @free)
  @free_count -= 1
  (@ids[lane], @sizes[lane]) = (id, u16(size))
  put_tune(edit @slots, @now, lane, notes, size)
  prove every other in 0..lane_count {
    if other != lane { carries(@slots, @now, other, @riders[other]) }
  }

  @riders = proof_only(@riders.with_item_at(lane, Rider { id, notes: notes[..size], start: @now }))
}

// Clears the first lane that's set, and returns it.
inline fn take_first(edit lanes: Bits) -> Size {
  claim is_set(old lanes, result)
  claim every lane in 0..lane_count {
    is_set(lanes, lane) == (is_set(old lanes, lane) and lane != result)
  }

  word = lanes.find_where(bits => bits != 0) else panic("there's room")
  bit = masks.first_set_bit(lanes[word])
  lanes[word] = masks.clear_first_set_bit(lanes[word])
  64 * word + bit
}

// Returns the position of a step's slot in a ring of this size.
inline fn slot_for(step: Int, ring_size: Int) -> Int {
  proved require ring_size is 16 | 32 | 64 and step >= 0
  claim result == position(step, ring_size)

  step & (ring_size - 1)
}

// Puts the first `size` notes in a lane, with a piece in each slot from step `now`'s on.
inline fn put_tune(edit slots: [Slot], now: Size, lane: Size, notes: [u8], size: Size) {
  proved require slots.size is 16 | 32 | 64 and lane < lane_count
  proved require 0 < size <= min(notes.size, slots.size * piece_size)
  claim keeps_other_lanes(old slots, slots, lane)
  claim every id: Size {
    if carries(old slots, now, lane, none) {
      carries(slots, now, lane, Rider { id, notes: notes[..size], start: now })
    }
  }

  count = size.ceil_div(piece_size)
  for n in 0..count {
    invariant every done in 0..n {
      has_piece(slots[position(now + done, slots.size)], lane, notes[..size], done)
    }

    put_piece(edit slots[slot_for(now + n, slots.size)], lane, notes[n * piece_size..])
  }

  set_lane(edit slots[slot_for(now + count - 1, slots.size)].ending, lane)
}

inline fn put_piece(edit slot: Slot, lane: Size, rest: [u8]) {
  proved require lane < lane_count
  claim slot.ending == (old slot).ending
  claim every n in 0..min(rest.size, piece_size) { slot.note(lane, n) == rest[n] }
  claim every other in 0..lane_count { other == lane or is_same_piece(old slot, slot, other) }

  at = tile.offset(lane / tile_count)
  edit piece = slot.tiles[lane % tile_count][at..at + piece_size]
  if rest.size >= piece_size {
    piece.copy_from(rest[..piece_size])
  } else {
    piece[..rest.size].copy_from(rest)
  }
}

inline fn set_lane(edit lanes: Bits, lane: Size) {
  proved require lane < lane_count
  claim every other in 0..lane_count {
    is_set(lanes, other) == (is_set(old lanes, other) or other == lane)
  }

  lanes[lane / 64] |= u64(1) << (lane % 64)
}

pub spec fn has_same_riders(before: Belt, after: Belt) -> Bool {
  after.riders == before.riders and after.now == before.now and after.classes == before.classes
}

pub spec fn Belt.shows_riders(self) -> Bool {
  every lane in 0..lane_count {
    if @rider(lane) is some(rider) { @view.has_notes(@classes, lane, rider.notes, @shown(rider)) }
  }
}

// Brings each lane's next piece into view. `finish_step` has to follow.
pub simd fn Belt.start_step(edit self) {
  proved require not @is_stepping
  claim has_same_riders(old self, self) and @is_stepping and @shows_riders()

  simd512.enable()
  spec before = self
  slot = @slots[slot_for(@now, @slots.size)]
  edit columns = @columns[..piece_size]
  edit highs = @highs[..piece_size]
  gather_intervals(slot, edit @last_notes, edit columns)
  spec intervals = columns
  split_classes(edit columns, edit highs)
  compare(@classes, columns, highs, edit @view.likenesses, proof_only(intervals))

  @is_stepping = proof_only(true)
  prove every lane in 0..lane_count {
    has_last_note(@last_notes, @now + 1, lane, @riders[lane])
      and if @riders[lane] is some(rider) {
        @view.has_notes(@classes, lane, rider.notes, before.shown(rider))
      }
  } by {
    lane_comes_into_view(before, intervals, @view, @last_notes, lane)
  }
}

// Puts each lane's interval for note n of its piece in a byte of column n.
inline fn gather_intervals(slot: Slot, edit last: LastNotes, edit columns: [Planes]) {
  proved require columns.size == piece_size
  claim every lane in 0..lane_count { is_gathered(slot, old last, columns, last, lane) }

  for at, pieces in slot.tiles[..] {
    invariant every done in 0..at {
      every k in 0..tile.lane_count {
        last[done][k] == tile.note_in(slot.tiles[done], k, piece_size - 1)
          and every n in 0..piece_size {
            byte_in(columns[n][done], k)
              == tile.interval_in(slot.tiles[done], (old last)[done], k, n)
          }
      }
    }

    gather_tile(pieces, at, edit last[at], edit columns)
  }
}

inline fn gather_tile(pieces: Tile, at: Size, edit last: Column, edit columns: [Planes]) {
  proved require columns.size == piece_size and at < tile_count
  claim every k in 0..tile.lane_count { last[k] == tile.note_in(pieces, k, piece_size - 1) }
  claim every n in 0..piece_size {
    every k in 0..tile.lane_count {
      byte_in(columns[n][at], k) == tile.interval_in(pieces, old last, k, n)
    }
  }

  claim every n in 0..piece_size {
    every other in 0..tile_count { other == at or columns[n][other] == (old columns)[n][other] }
  }

  tile.each_column(pieces, edit last, (n, intervals) => { columns[n][at] = as_words(intervals) })
}

inline fn as_words(bytes: Column) -> Bits {
  claim every k in 0..tile.lane_count { byte_in(result, k) == bytes[k] }

  var words = no_bits
  for k in 0..word_count { words[k] = bytes.load_le64(8 * k) }
  words
}

// Each column is replaced by the lanes that have each value of a class's low three bits.
inline fn split_classes(edit columns: [Planes], edit highs: [[Bits; 4]]) {
  proved require columns.size == piece_size and highs.size == piece_size
  claim every n in 0..piece_size { is_split((old columns)[n], columns[n], highs[n]) }

  for n in 0..piece_size { split_column(edit columns[n], edit highs[n]) }
}

inline fn split_column(edit column: Planes, edit high: [Bits; 4]) {
  claim is_split(old column, column, high)

  planes = to_planes(column)
  for value in 0..8 { column[value] = lanes_with(planes, 0, 3, value) }
  for value in 0..4 { high[value] = lanes_with(planes, 3, plane_count, value) }
  proof planes_spell_classes(old column, planes)
}

// Fills in each class's likeness.
inline fn compare(
  classes: [Class],
  lows: [Planes],
  highs: [[Bits; 4]],
  edit likenesses: [Likeness],
  intervals: ProofOnly<List<Planes>>,
) {
  proved require intervals.size == piece_size
    and lows.size == piece_size
    and highs.size == piece_size
  proved require every n in 0..piece_size { is_split(intervals[n], lows[n], highs[n]) }
  proved require likenesses.size >= classes.size
  claim every at, class in classes { is_likeness(intervals, class, likenesses[at], piece_size) }

  for at, class in classes {
    invariant every done in 0..at {
      is_likeness(intervals, classes[done], likenesses[done], piece_size)
    }

    (below, above) = (class_of(Int(class) - 1), class_of(Int(class) + 1))
    edit likeness = likenesses[at]
    for n in 0..piece_size {
      invariant is_likeness(intervals, class, likeness, n)

      (low, high) = (lows[n], highs[n])
      same = lanes_in_class(low, high, class)
      near = any_of(same, lanes_in_class(low, high, below), lanes_in_class(low, high, above))
      proof neighbors_are_near(intervals[n], low, high, class, same, near)
      (likeness.same[n], likeness.near[n]) = (same, near)
    }
  }
}

inline fn lanes_in_class(low: Planes, high: [Bits; 4], class: Class) -> Bits {
  claim every lane in 0..lane_count { is_set(result, lane) == is_in_class(low, high, class, lane) }

  var lanes = no_bits
  for k in 0..word_count { lanes[k] = low[class % 8][k] & high[class / 8][k] }
  lanes
}

inline fn any_of(a: Bits, b: Bits, c: Bits) -> Bits {
  claim every lane in 0..lane_count {
    is_set(result, lane) == (is_set(a, lane) or is_set(b, lane) or is_set(c, lane))
  }

  var lanes = no_bits
  for k in 0..word_count { lanes[k] = a[k] | b[k] | c[k] }
  lanes
}

// Plane b has bit b of each lane's interval.
inline fn to_planes(column: Planes) -> Planes {
  claim are_planes(column, result)

  planes = exchange(exchange(exchange(column, 4, 0x0f), 2, 0x33), 1, 0x55)
  prove every b in 0..8 {
    every k in 0..word_count {
      every bit in 0..64 {
        has_bit(planes[b][k], bit) == has_bit(column[bit % 8][k], bit / 8 * 8 + b)
      }
    }
  }

  planes
}

// Swaps bits with the row that's `distance` away. Doing so for 4, 2 and 1 moves bit b of a byte in
// row r to bit r of that byte in row b.
inline fn exchange(rows: Planes, distance: Int, low_bits: u64) -> Planes {
  mask = low_bits * 0x0101_0101_0101_0101
  var out = [no_bits; 8]
  for r in 0..8 {
    for k in 0..word_count {
      out[r][k] = if r & distance == 0 {
        (rows[r][k] & mask) | ((rows[r ^ distance][k] <<% distance) & ~mask)
      } else {
        (rows[r][k] & ~mask) | ((rows[r ^ distance][k] >> distance) & mask)
      }
    }
  }

  out
}

// Returns the lanes whose bits from `first` up to `end` spell `value`.
inline fn lanes_with(planes: Planes, first: Int, end: Int, value: Int) -> Bits {
  proved require (first == 0 and end == 3 and 0 <= value < 8)
    or (first == 3 and end == 5 and 0 <= value < 4)
  claim every lane in 0..lane_count {
    is_set(result, lane) == (spelled(planes, first, end, lane) == value)
  }

  var lanes = no_bits
  for k in 0..word_count {
    third = if first + 2 < end {
      with_bit(planes[first + 2][k], value >= 4)
    } else {
      u64.max_value()
    }

    lanes[k] = with_bit(planes[first][k], value % 2 == 1)
      & with_bit(planes[first + 1][k], value % 4 >= 2)
      & third
  }

  lanes
}

// Returns the lanes of a word whose bit is 1, or else those whose bit is 0.
inline fn with_bit(word: u64, is_one: Bool) -> u64 {
  claim every bit in 0..64 { has_bit(result, bit) == (has_bit(word, bit) == is_one) }

  if is_one { word } else { ~word }
}

// Returns those of `lanes` whose tunes end in this step.
pub fn Belt.ending_among(self, lanes: Bits) -> List<Size> {
  claim every lane in result { @rider(lane) is some(rider) and @is_ending(rider) }
  claim every lane in 0..lane_count {
    if is_set(lanes, lane) and @rider(lane) is some(rider) and @is_ending(rider) {
      result.has(lane)
    }
  }

  lanes_in_both(lanes, @slots[slot_for(@now, @slots.size)].ending)
}

inline fn lanes_in_both(a: Bits, b: Bits) -> List<Size> {
  claim every lane in result { is_set(b, lane) }
  claim every lane in 0..lane_count {
    if is_set(a, lane) and is_set(b, lane) { result.has(lane) }
  }

  var lanes = List<Size>()
  for word in 0..word_count {
    var bits = a[word] & b[word]
    while bits != 0 {
      invariant every lane in lanes { is_set(b, lane) }
      invariant every bit in 0..64 {
        if has_bit(bits, bit) { has_bit(b[word], bit) }
      }

      invariant every lane in 0..64 * (word + 1) {
        if is_set(a, lane) and is_set(b, lane) {
          lanes.has(lane) or (lane >= 64 * word and has_bit(bits, lane % 64))
        }
      }

      lanes.push(64 * word + masks.first_set_bit(bits))
      bits = masks.clear_first_set_bit(bits)
    }
  }

  lanes
}

// Returns the id and the notes of a lane's tune, in its last step.
pub fn Belt.tune_in(self, lane: Size) -> (Size, List<u8>) {
  proved require @rider(lane) is some(rider) and @is_ending(rider)
  claim @rider(lane) is some(rider) and result.0 == rider.id and result.1 == rider.notes

  spec rider = @rider(lane) else Rider { id: 0, notes: [], start: 0 }
  at = tile.offset(lane / tile_count)
  count = Int(@sizes[lane]).ceil_div(piece_size)
  var notes = List.filled(count * piece_size, u8(0))
  for n in 0..count {
    invariant every done in 0..min(n * piece_size, rider.notes.size) {
      notes[done] == rider.notes[done]
    }

    slot = @slots[slot_for(@now + 1 - count + n, @slots.size)]
    notes.chunk(n, piece_size).copy_from(slot.tiles[lane % tile_count][at..at + piece_size])
  }

  notes.truncate(@sizes[lane])
  (@ids[lane], notes)
}

// The tunes that ended in the step have left, and the others have stayed.
pub spec fn has_moved_on(before: Belt, after: Belt) -> Bool {
  after.now == before.now + 1
    and after.classes == before.classes
    and every lane in 0..lane_count { after.rider(lane) == before.staying(before.rider(lane)) }
}

// Frees the lanes whose tunes have ended.
pub fn Belt.finish_step(edit self) {
  proved require @is_stepping
  claim has_moved_on(old self, self) and not @is_stepping

  proof ending_lanes(self)
  spec before = self
  ending = replace(edit @slots[slot_for(@now, @slots.size)].ending, no_bits)
  for k in 0..word_count { @free[k] |= ending[k] }
  for k in 0..word_count { @view.continuing[k] = ~@free[k] }
  for bits in ending { @free_count += bits.count_ones() }

  prove every lane in 0..lane_count {
    is_set(@free, lane) == (is_set(before.free, lane) or is_set(ending, lane))
      and is_set(@view.continuing, lane) != is_set(@free, lane)
  }

  @now += 1
  @is_stepping = proof_only(false)
  @riders = proof_only(before.riders.map(rider => before.staying(rider)))
  prove every lane in 0..lane_count { carries(@slots, @now, lane, @riders[lane]) } by {
    lane_moves_on(before, @slots, lane)
  }
}
