// Carries 512 tunes past the sieves, 16 notes at a time, with one tune in each bit of a vector.
//
// A lane takes a new tune as soon as its last one has ended, so lengths needn't match.
import masks
import cpu/simd512
import ./alignment { points_at }
import ./melody { Interval }
import ./tile { Column, Tile, piece_size }

pub const word_count = 8
pub const lane_count = 64 * word_count
const tile_count = lane_count / tile.lane_count

// One bit for each lane.
pub type Bits = [u64; word_count]
pub const no_bits: Bits = [0; word_count]
pub const all_bits: Bits = [u64.max_value(); word_count]

pub spec fn is_set(bits: Bits, lane: Int) -> Bool {
  0 <= lane < lane_count and has_bit(bits[lane / 64], lane % 64)
}

// The sieves only look at an interval's low five bits, which can only make tunes seem more alike.
const plane_count = 5
pub const class_count = 32
pub type Class = u8 where it < class_count

pub fn class_of(interval: Int) -> Class { Class(interval.floor_mod(class_count)) }

// For each note of a piece, the lanes whose interval there is in a class, and those where it's at
// most a semitone from it.
pub data Likeness { same: [Bits; piece_size], near: [Bits; piece_size] }

// What a sieve gives for pairing the class with a lane's interval at note n.
pub spec fn Likeness.points(self, lane: Int, n: Int) -> Int {
  if not (0 <= n < piece_size) { return -1 }
  if is_set(@same[n], lane) { 2 } else if is_set(@near[n], lane) { 0 } else { -1 }
}

// What the sieves see of each lane's next 16 notes. `continuing` has the lanes that are partway
// through a tune. Before a tune's first interval and after its last, there may be any others.
pub data View { likenesses: List<Likeness>, positions: [u8; class_count], continuing: Bits }

// The classes that the belt wasn't made for share a last item, which has no lanes.
pub inline fn View.likeness(self, class: Class) -> read Likeness { @likenesses[@positions[class]] }

pub spec fn View.points(self, class: Class, lane: Int, n: Int) -> Int {
  claim -1 <= result <= 2

  if @positions[class] < @likenesses.size {
    @likenesses[@positions[class]].points(lane, n)
  } else {
    -1
  }
}

// The lane has the tune's notes from `start` on, and no pair seems to earn less than it does.
pub spec fn View.shows(
  self,
  lane: Int,
  fragment: [Interval],
  tune: [Interval],
  start: Int,
) -> Bool {
  start >= 0 and is_set(@continuing, lane) == (start > 0) and every i in 0..fragment.size {
    every n in 0..piece_size {
      points_at(fragment, tune, i, start + n - 1) <= @points(class_of(fragment[i]), lane, n)
    }
  }
}

// The pieces for one step. Lane n is in tile n % 8. `ending` has the lanes whose tunes end there.
data Slot { tiles: [Tile; tile_count], ending: Bits }

const empty_slot = Slot { tiles: [[0; 1024]; tile_count], ending: no_bits }

// The belt takes 512 bytes for each note of its longest tune. Longer ones have to go around it.
pub const most_notes = 1024

pub type Belt {
  pub readonly view: View,
  classes: List<Class>,  // The view is only filled in for these.
  slots: List<Slot>,     // This is a ring, whose size is a power of two.
  now: Size = 0,         // The number of steps so far.
  free: Bits = all_bits,
  free_count: Size = lane_count,
  ids: List<Size>,
  sizes: List<u16>,
  last_notes: [Column; tile_count] = [[0; tile.lane_count]; tile_count],

  // These are scratch, with an item for each note of a piece.
  columns: List<[Bits; tile_count]>,
  highs: List<[Bits; 4]>,  // The lanes that have each value of a class's high two bits.
}

pub fn Belt.new(take classes: List<Class>) -> Belt {
  unlike = Likeness { same: [no_bits; piece_size], near: [no_bits; piece_size] }
  var positions = [u8(classes.size); class_count]
  for at, class in classes { positions[class] = u8(at) }
  Belt {
    view: View {
      likenesses: List.filled(classes.size + 1, unlike),
      positions,
      continuing: no_bits,
    },
    classes,
    slots: List.filled(16, empty_slot),
    ids: List.filled(lane_count, 0),
    sizes: List.filled(lane_count, 0),
    columns: List.filled(piece_size, [no_bits; tile_count]),
    highs: List.filled(piece_size, [no_bits; 4]),
  }
}

pub fn Belt.is_empty(self) -> Bool { @free_count == lane_count }

// The ring can only grow while it's empty.
pub fn Belt.has_room(self, size: Size) -> Bool {
  @is_empty() or (@free_count > 0 and size <= @slots.size * piece_size)
}

// Only the first `size` notes are the tune's. It's quicker if there are 15 more.
pub inline fn Belt.load(edit self, id: Size, notes: [u8], size: Size) {
  require 0 < size <= min(notes.size, most_notes), @has_room(size)

  while size > @slots.size * piece_size { @slots.grow_by(@slots.size, empty_slot) }
  word = @free.find_where(bits => bits != 0) else panic("there's room")
  bit = masks.first_set_bit(@free[word])
  @free[word] = masks.clear_first_set_bit(@free[word])
  @free_count -= 1
  lane = 64 * word + bit
  (@ids[lane], @sizes[lane]) = (id, u16(size))

  edit slots = @slots[..]
  (now, at) = (@now, tile.offset(lane / tile_count))
  count = size.ceil_div(piece_size)
  for n in 0..count {
    edit piece = slots[(now + n) & (slots.size - 1)].tiles[lane % tile_count][at..at + piece_size]
    rest = notes[n * piece_size..]
    if rest.size >= piece_size {
      piece.copy_from(rest[..piece_size])
    } else {
      piece[..rest.size].copy_from(rest)
    }
  }

  slots[(now + count - 1) & (slots.size - 1)].ending[word] |= u64(1) << bit
}

// Brings each lane's next piece into view. `finish_step` has to follow.
pub simd fn Belt.start_step(edit self) {
  simd512.enable()
  slot = @slots[@now & (@slots.size - 1)]
  edit columns = @columns[..piece_size]
  for at, pieces in slot.tiles[..] {
    tile.each_column(pieces, edit @last_notes[at], (n, intervals) => {
      for k in 0..word_count { columns[n][at][k] = intervals.load_le64(8 * k) }
    })
  }

  // Each column is replaced by the lanes that have each value of a class's low three bits.
  edit highs = @highs[..piece_size]
  for n in 0..piece_size {
    planes = exchange(exchange(exchange(columns[n], 4, 0x0f), 2, 0x33), 1, 0x55)
    for value in 0..8 { columns[n][value] = lanes_with(planes, 0, 3, value) }
    for value in 0..4 { highs[n][value] = lanes_with(planes, 3, plane_count, value) }
  }

  for at, class in @classes {
    (below, above) = (class_of(Int(class) - 1), class_of(Int(class) + 1))
    edit likeness = @view.likenesses[at]
    for n in 0..piece_size {
      (low, high) = (columns[n], highs[n])
      var same = no_bits, near = no_bits
      for k in 0..word_count {
        same[k] = low[class % 8][k] & high[class / 8][k]
        near[k] = same[k]
          | (low[below % 8][k] & high[below / 8][k])
          | (low[above % 8][k] & high[above / 8][k])
      }

      (likeness.same[n], likeness.near[n]) = (same, near)
    }
  }
}

// Swaps bits with the row that's `distance` away. Doing so for 4, 2 and 1 moves bit b of a byte in
// row r to bit r of that byte in row b.
inline fn exchange(rows: [Bits; 8], distance: Int, low_bits: u64) -> [Bits; 8] {
  mask = low_bits * 0x0101_0101_0101_0101
  var out = [no_bits; 8]
  for r in 0..8 {
    for k in 0..word_count {
      out[r][k] = if r & distance == 0 {
        (rows[r][k] & mask) | ((rows[r ^ distance][k] <<% distance) & ~mask)
      } else {
        (rows[r][k] & ~mask) | ((rows[r ^ distance][k] >> distance) & mask)
      }
    }
  }

  out
}

// Returns the lanes whose bits from `first` up to `end` spell `value`.
inline fn lanes_with(planes: [Bits; 8], first: Int, end: Int, value: Int) -> Bits {
  var lanes = all_bits
  for b in first..end {
    for k in 0..word_count {
      lanes[k] &= if (value >> (b - first)) & 1 == 1 { planes[b][k] } else { ~planes[b][k] }
    }
  }

  lanes
}

// Passes on the id and the notes of each tune that ends in this step, in one of `lanes`.
pub fn Belt.each_ending(self, lanes: Bits, visit: fn(Size, [u8])) {
  ending = @slots[@now & (@slots.size - 1)].ending
  for word in 0..word_count {
    var bits = lanes[word] & ending[word]
    while bits != 0 {
      lane = 64 * word + masks.first_set_bit(bits)
      visit(@ids[lane], @notes_ending_in(lane))
      bits = masks.clear_first_set_bit(bits)
    }
  }
}

fn Belt.notes_ending_in(self, lane: Size) -> List<u8> {
  at = tile.offset(lane / tile_count)
  count = Int(@sizes[lane]).ceil_div(piece_size)
  var notes = List.filled(count * piece_size, u8(0))
  for n in 0..count {
    slot = @slots[(@now + 1 - count + n) & (@slots.size - 1)]
    notes.chunk(n, piece_size).copy_from(slot.tiles[lane % tile_count][at..at + piece_size])
  }

  notes.truncate(@sizes[lane])
  notes
}

// Frees the lanes whose tunes have ended.
pub fn Belt.finish_step(edit self) {
  ending = replace(edit @slots[@now & (@slots.size - 1)].ending, no_bits)
  for k in 0..word_count {
    @free[k] |= ending[k]
    @free_count += ending[k].count_ones()
    @view.continuing[k] = ~@free[k]
  }

  @now += 1
}
