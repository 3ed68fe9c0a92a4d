// What the belt's ring of slots holds.
part of belt

spec fn nobody() -> Rider? { none }

spec fn position(step: Int, ring_size: Int) -> Int {
  claim 0 <= result < 16 or 0 <= result < ring_size

  step.floor_mod(if ring_size == 64 { 64 } else if ring_size == 32 { 32 } else { 16 })
}

// Note n of a lane's piece.
spec fn Slot.note(self, lane: Int, n: Int) -> u8 {
  tile.note_in(@tiles[lane.floor_mod(tile_count)], lane / tile_count, n)
}

spec fn has_piece(slot: Slot, lane: Int, notes: [u8], piece: Int) -> Bool {
  piece >= 0 and every n in 0..min(notes.size - piece * piece_size, piece_size) {
    slot.note(lane, n) == notes[piece * piece_size + n]
  }
}

// A lane has all of its rider's pieces, and only the last is marked as an ending.
spec fn carries(slots: [Slot], now: Int, lane: Int, rider: Rider?) -> Bool {
  opaque

  if slots.size is not 16 | 32 | 64 { return false }
  tune = rider else return every slot in slots { not is_set(slot.ending, lane) }
  count = tune.notes.size.ceil_div(piece_size)
  0 <= tune.start <= now < tune.start + count
    and count <= slots.size
    and (every piece in 0..count {
      has_piece(slots[position(tune.start + piece, slots.size)], lane, tune.notes, piece)
    })
    and every at, slot in slots {
      is_set(slot.ending, lane) == (at == position(tune.start + count - 1, slots.size))
    }
}

spec fn is_same_piece(a: Slot, b: Slot, lane: Int) -> Bool {
  every n in 0..piece_size { a.note(lane, n) == b.note(lane, n) }
}

spec fn keeps_other_lanes(before: [Slot], after: [Slot], lane: Int) -> Bool {
  after.size == before.size and every at, slot in after {
    every other in 0..lane_count {
      if other != lane {
        is_same_piece(before[at], slot, other)
          and is_set(slot.ending, other) == is_set(before[at].ending, other)
      }
    }
  }
}

// This step's slot marks just the lanes whose tunes end in it.
proof fn ending_lanes(belt: Belt) {
  claim every lane in 0..lane_count {
    is_set(belt.slots[position(belt.now, belt.slots.size)].ending, lane)
      == (belt.rider(lane) is some(rider) and belt.is_ending(rider))
  }
}

// What's in a lane once this step is over.
pub spec fn Belt.staying(self, rider: Rider?) -> Rider? {
  if rider is some(tune) and @is_ending(tune) { none } else { rider }
}

proof fn lane_moves_on(belt: Belt, slots: [Slot], lane: Int) {
  require 0 <= lane < lane_count, slots.size == belt.slots.size
  require every at, slot in slots {
    slot.tiles == belt.slots[at].tiles
      and slot.ending
        == if at == position(belt.now, slots.size) { no_bits } else { belt.slots[at].ending }
  }

  claim carries(slots, belt.now + 1, lane, belt.staying(belt.rider(lane)))

  ending_lanes(belt)
  unfold carries(slots, belt.now + 1, lane, belt.staying(belt.rider(lane)))
}
