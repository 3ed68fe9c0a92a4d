// What the columns, the strips and the cells in lanes.stet hold, in terms of the forward table.
part of lanes

// The byte for the interval that leads to a tune's note.
spec fn byte_to(notes: [u8], at: Int) -> u8 {
  if 0 < at < notes.size { notes[at] -% notes[at - 1] } else { tune_padding }
}

spec fn lane_has_up_to(columns: [Column], lane: Int, notes: [u8], end: Int) -> Bool {
  0 <= lane < lane_count
    and every at in 1..min(end, columns.size) { columns[at][lane] == byte_to(notes, at) }
}

spec fn lane_has(columns: [Column], lane: Int, notes: [u8]) -> Bool {
  0 <= lane < lane_count
    and notes.size <= columns.size
    and every at in 0..columns.size { columns[at][lane] == byte_to(notes, at) }
}

// A lane's piece has the `size` notes from `start` on, which is as many as fit.
spec fn has_piece(pieces: Tile, lane: Int, size: Int, notes: [u8], start: Int) -> Bool {
  start >= 0
    and size == (notes.size - start).clamp(0, piece_size)
    and every n in 0..size { tile.note_in(pieces, lane, n) == notes[start + n] }
}

// The first `count` columns have the pieces' intervals. `last` has the notes before the pieces.
spec fn are_turned(out: [Column], count: Int, pieces: Tile, sizes: Column, last: Column) -> Bool {
  count <= out.size and every n in 0..count {
    every k in 0..lane_count {
      out[n][k] == if n < sizes[k] { tile.interval_in(pieces, last, k, n) } else { tune_padding }
    }
  }
}

// The strips have the fragment's intervals before `end`, and then padding.
spec fn are_strips(strips: [Strip], fragment: [Interval], end: Int) -> Bool {
  strips.size == fragment.size.ceil_div(strip_size)
    and end <= fragment.size
    and every at in 0..strips.size * strip_size {
      strips[at / strip_size][at % strip_size]
        == if at < end { (Int(fragment[at]) - 1).floor_mod(256) } else { fragment_padding - 1 }
    }
}

spec fn byte_points(theirs: u8, one_below: u8) -> Int {
  apart = theirs -% one_below
  if apart == 1 { 2 } else if apart <= 2 { 0 } else { -1 }
}

spec fn next_cell(paired: Int, left: Int, above: Int) -> Int {
  max(max(paired, max(left, above) - 1), 0)
}

// Lane k's cell after i rows and c columns, if nothing overflows.
spec fn lane_cell(columns: [Column], strips: [Strip], k: Int, i: Int, c: Int) -> Int {
  decreases max(i, 0) + max(c, 0)
  claim result >= 0

  if not (0 <= k < lane_count and 0 < i <= strip_size * strips.size and 0 < c <= columns.size) {
    return 0
  }

  points = byte_points(columns[c - 1][k], strips[(i - 1) / strip_size][(i - 1) % strip_size])
  next_cell(
    lane_cell(columns, strips, k, i - 1, c - 1) + points,
    lane_cell(columns, strips, k, i, c - 1),
    lane_cell(columns, strips, k, i - 1, c),
  )
}

spec fn is_a_cell(columns: [Column], strips: [Strip], k: Int, score: Int) -> Bool {
  opaque

  any i in 0..strip_size * strips.size + 1 {
    any c in 0..columns.size + 1 { lane_cell(columns, strips, k, i, c) == score }
  }
}

// `best` is a cell, and none is higher in the strips before s, or in the first `at` columns of s.
spec fn is_highest_so_far(
  columns: [Column],
  strips: [Strip],
  k: Int,
  s: Int,
  at: Int,
  best: Int,
) -> Bool {
  (best == 0 or is_a_cell(columns, strips, k, best)) and every i in 0..strip_size * (s + 1) + 1 {
    every c in 0..columns.size + 1 {
      if i <= strip_size * s or c <= at { lane_cell(columns, strips, k, i, c) <= best }
    }
  }
}

spec fn is_highest(columns: [Column], strips: [Strip], k: Int, best: Int) -> Bool {
  is_highest_so_far(columns, strips, k, strips.size, 0, best)
}

spec fn are_scores(
  fragment: [Interval],
  tunes: [[u8]],
  members: [Int],
  found: [Int; lane_count],
) -> Bool {
  members.size <= lane_count and every lane, member in members {
    0 <= member < tunes.size
      and if is_playable(tunes[member]) {
        found[lane] == true_score(fragment, intervals_of(tunes[member]))
      }
  }
}

proof fn lane_cell_is_ending(
  columns: [Column],
  strips: [Strip],
  k: Int,
  fragment: [Interval],
  notes: [u8],
  i: Int,
  c: Int,
) {
  require lane_has(columns, k, notes),
    is_playable(notes),
    are_strips(strips, fragment, fragment.size)
  require 0 <= i <= strip_size * strips.size, 0 <= c <= columns.size
  decreases i + c

  claim lane_cell(columns, strips, k, i, c) == ending(fragment, intervals_of(notes), i, c - 1)

  if i > 0 and c > 0 {
    lane_cell_is_ending(columns, strips, k, fragment, notes, i - 1, c - 1)
    lane_cell_is_ending(columns, strips, k, fragment, notes, i - 1, c)
    lane_cell_is_ending(columns, strips, k, fragment, notes, i, c - 1)
  }
}

proof fn highest_is_the_score(
  columns: [Column],
  strips: [Strip],
  k: Int,
  fragment: [Interval],
  notes: [u8],
  best: Int,
) {
  require lane_has(columns, k, notes),
    is_playable(notes),
    are_strips(strips, fragment, fragment.size)
  require is_highest(columns, strips, k, best)

  claim best == true_score(fragment, intervals_of(notes))

  tune = intervals_of(notes)
  prove every i in 0..strip_size * strips.size + 1 {
    every c in 0..columns.size + 1 {
      lane_cell(columns, strips, k, i, c) <= true_score(fragment, tune)
    }
  } by {
    lane_cell_is_ending(columns, strips, k, fragment, notes, i, c)
    forward.no_ending_beats_the_score(fragment, tune, i, c - 1)
  }

  prove every i in 0..fragment.size + 1 {
    every j in 0..tune.size + 1 { ending(fragment, tune, i, j) <= best }
  } by {
    if j > 0 {
      lane_cell_is_ending(columns, strips, k, fragment, notes, i, j + 1)
    }
  }

  forward.endings_limit_the_score(fragment, tune, best)
}
