// Why the belt's view shows each lane's own intervals.
part of belt

// After `steps` steps, the belt remembers the last note that it showed of a tune that has more.
spec fn has_last_note(last: LastNotes, steps: Int, lane: Int, rider: Rider?) -> Bool {
  tune = rider else return true
  seen = piece_size * (steps - tune.start)
  if 0 <= lane < lane_count and 0 < seen < tune.notes.size {
    last[lane % tile_count][lane / tile_count] == tune.notes[seen - 1]
  } else {
    true
  }
}

spec fn byte_in(words: Bits, k: Int) -> u8 {
  if 0 <= k < 64 { u8.wrap(words[k / 8] >> (8 * (k % 8))) } else { 0 }
}

spec fn interval_of(column: Planes, lane: Int) -> u8 {
  byte_in(column[lane.floor_mod(tile_count)], lane / tile_count)
}

spec fn is_gathered(
  slot: Slot,
  before: LastNotes,
  columns: [Planes],
  after: LastNotes,
  lane: Int,
) -> Bool {
  (at, k) = (lane % tile_count, lane / tile_count)
  0 <= lane < lane_count
    and columns.size == piece_size
    and after[at][k] == slot.note(lane, piece_size - 1)
    and every n in 0..piece_size {
      interval_of(columns[n], lane) == tile.interval_in(slot.tiles[at], before[at], k, n)
    }
}

spec fn are_planes(column: Planes, planes: Planes) -> Bool {
  every b in 0..8 {
    every lane in 0..lane_count {
      is_set(planes[b], lane) == has_bit(column[lane % 8][lane / 64], lane % 64 / 8 * 8 + b)
    }
  }
}

// The number that two or three of a lane's bits make.
spec fn spelled(planes: Planes, first: Int, end: Int, lane: Int) -> Int {
  if not (0 <= first < 6) { return 0 }
  Int(is_set(planes[first], lane))
    + 2 * Int(is_set(planes[first + 1], lane))
    + 4 * Int(first + 2 < end and is_set(planes[first + 2], lane))
}

proof fn bits_spell_a_byte(word: u64, j: Int) {
  require 0 <= j < 8

  spec byte = u8.wrap(word >> (8 * j))
  claim byte % 8
    == Int(has_bit(word, 8 * j))
      + 2 * Int(has_bit(word, 8 * j + 1))
      + 4 * Int(has_bit(word, 8 * j + 2))
  claim byte % 32 / 8 == Int(has_bit(word, 8 * j + 3)) + 2 * Int(has_bit(word, 8 * j + 4))
}

proof fn planes_spell_classes(column: Planes, planes: Planes) {
  require are_planes(column, planes)

  claim every lane in 0..lane_count {
    spelled(planes, 0, 3, lane) == interval_of(column, lane) % 8
      and spelled(planes, 3, plane_count, lane) == interval_of(column, lane) % 32 / 8
  } by {
    bits_spell_a_byte(column[lane % 8][lane / 64], lane % 64 / 8)
  }
}

spec fn is_split(column: Planes, low: Planes, high: [Bits; 4]) -> Bool {
  opaque

  every lane in 0..lane_count {
    (every value in 0..8 {
      is_set(low[value], lane) == (interval_of(column, lane) % 8 == value)
    })
      and every value in 0..4 {
        is_set(high[value], lane) == (interval_of(column, lane) % 32 / 8 == value)
      }
  }
}

spec fn is_in_class(low: Planes, high: [Bits; 4], class: Class, lane: Int) -> Bool {
  is_set(low[class % 8], lane) and is_set(high[class / 8], lane)
}

// What the sieves give for pairing an interval with a class.
spec fn class_points(interval: Int, class: Int) -> Int {
  match (interval - class).floor_mod(class_count) {
    0 => 2
    1 | 31 => 0
    else => -1
  }
}

spec fn is_compared(column: Planes, class: Class, same: Bits, near: Bits) -> Bool {
  opaque

  every lane in 0..lane_count {
    class_points(interval_of(column, lane), class)
      == if is_set(same, lane) { 2 } else if is_set(near, lane) { 0 } else { -1 }
  }
}

proof fn neighbors_are_near(
  column: Planes,
  low: Planes,
  high: [Bits; 4],
  class: Class,
  same: Bits,
  near: Bits,
) {
  require is_split(column, low, high)
  require every lane in 0..lane_count {
    is_set(same, lane) == is_in_class(low, high, class, lane)
      and is_set(near, lane)
        == (is_set(same, lane)
          or is_in_class(low, high, class_of(Int(class) - 1), lane)
          or is_in_class(low, high, class_of(Int(class) + 1), lane))
  }

  claim is_compared(column, class, same, near)

  unfold is_split(column, low, high)
}

spec fn is_likeness(columns: [Planes], class: Class, likeness: Likeness, count: Int) -> Bool {
  count <= piece_size and columns.size == piece_size and every n in 0..count {
    is_compared(columns[n], class, likeness.same[n], likeness.near[n])
  }
}

// For each of the classes, the lane has the intervals that lead to the notes from `start` on.
pub spec fn View.has_notes(self, classes: [Class], lane: Int, notes: [u8], start: Int) -> Bool {
  opaque

  start >= 0 and is_set(@continuing, lane) == (start > 0) and every class in classes {
    every n in 0..piece_size {
      if 0 < start + n < notes.size {
        @points(class, lane, n) == class_points(Int(notes[start + n]) - notes[start + n - 1], class)
      }
    }
  }
}

proof fn lane_comes_into_view(
  belt: Belt,
  columns: [Planes],
  view: View,
  last: LastNotes,
  lane: Int,
) {
  require is_gathered(
    belt.slots[position(belt.now, belt.slots.size)],
    belt.last_notes,
    columns,
    last,
    lane,
  )
  require not belt.is_stepping,
    view.positions == belt.view.positions,
    view.continuing == belt.view.continuing
  require view.likenesses.size == belt.view.likenesses.size
  require every at, class in belt.classes {
    is_likeness(columns, class, view.likenesses[at], piece_size)
  }

  claim has_last_note(last, belt.now + 1, lane, belt.rider(lane))
  claim if belt.rider(lane) is some(rider) {
    view.has_notes(belt.classes, lane, rider.notes, belt.shown(rider))
  }

  if belt.rider(lane) is some(rider) {
    (notes, start) = (rider.notes, belt.shown(rider))
    unfold carries(belt.slots, belt.now, lane, belt.riders[lane])

    prove every class in belt.classes {
      every n in 0..piece_size {
        if 0 < start + n < notes.size {
          view.points(class, lane, n)
            == class_points(Int(notes[start + n]) - notes[start + n - 1], class)
        }
      }
    } by {
      likeness = view.likenesses[view.positions[class]]
      prove is_compared(columns[n], class, likeness.same[n], likeness.near[n])
    }
  }
}

pub spec fn has_classes_for(classes: [Class], fragment: [Interval]) -> Bool {
  every interval in fragment { classes.has(class_of(interval)) }
}

// Looking only at classes never makes a pair seem to earn less than it does.
pub proof fn view_shows_the_tune(
  view: View,
  classes: [Class],
  lane: Int,
  fragment: [Interval],
  notes: [u8],
  start: Int,
) {
  require view.has_notes(classes, lane, notes, start)
  require has_classes_for(classes, fragment), melody.is_playable(notes)

  claim view.shows(lane, fragment, melody.intervals_of(notes), start)
}
