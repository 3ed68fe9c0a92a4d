// Finds the passage that `alignment.align` does, in one pass with vector instructions.
//
// It works out 32 cells of a row at a time, and keeps two bits for each, which say where a passage
// goes from there.
import masks
import cpu/simd512
import ./alignment { Alignment, Place, different_points, gap_points, near_points, same_points }
import ./melody { Interval }

const lane_count = 32
type Cells = [u16; lane_count]
const zeros: Cells = [0; lane_count]

// A larger table is left to the plain function, which needs far less memory. This many cells take
// 4 MB, and their scores fit in 14 bits.
const most_cells = 1 << 24

// As in lanes.stet, every step pays for a gap, and a pair first gets that back in its bonus.
const gap_cost = u16(-gap_points)
const same_bonus = u16(same_points - gap_points)
const near_bonus = u16(near_points - gap_points)
const different_bonus = u16(different_points - gap_points)

const padding: u16 = 1000  // This is unlike any interval.
const gaps_to_end = costs_to_last_lane()

fn costs_to_last_lane() -> Cells {
  var costs = zeros
  for k in 0..lane_count { costs[k] = u16(lane_count - 1 - k) * gap_cost }
  costs
}

// The cells from which a passage moves on in the fragment, and in the tune.
data Moves { fragment: u32, tune: u32 }

const no_moves = Moves { fragment: 0, tune: 0 }

pub fn align(fragment: [Interval], tune: [Interval]) -> Alignment {
  tested claim same as alignment.align

  width = tune.size.ceil_div(lane_count)
  if width == 0 or fragment.size > most_cells / lane_count / width {
    return alignment.align(fragment, tune)
  }

  var moves = List.filled(fragment.size * width, no_moves)
  (score, start) = fill(fragment, tune, edit moves)
  var passage: List<Place> = [start], i = start.fragment, j = start.tune
  while i < fragment.size and j < tune.size {
    here = moves[i * width + j / lane_count]
    (down, across) = ((here.fragment >> (j % lane_count)) & 1, (here.tune >> (j % lane_count)) & 1)
    if down == 0 and across == 0 { break }
    (i, j) = (i + down, j + across)
    passage.push(Place { fragment: i, tune: j })
  }

  Alignment { score, passage }
}

// Returns just the score, for a table of any size, or none if it might not fit in a lane.
pub fn score_of(fragment: [Interval], tune: [Interval]) -> Int? {
  if tune.is_empty() { return 0 }
  if same_points * min(fragment.size, tune.size) > u16.max_value() - same_bonus { return none }

  blocks = blocks_of(tune)
  var row = List.filled(blocks.size, zeros), moves = List.filled(blocks.size, no_moves)
  var best: u16 = 0
  for interval in reverse fragment {
    _ = step_back(interval, blocks, edit row, edit moves, edit best)
  }

  best
}

fn blocks_of(tune: [Interval]) -> List<Cells> {
  var blocks = List.filled(tune.size.ceil_div(lane_count), [padding; lane_count])
  for j, interval in tune { blocks[j / lane_count][j % lane_count] = u16.wrap(interval) }
  blocks
}

// Returns the highest cell's score and place.
fn fill(fragment: [Interval], tune: [Interval], edit moves: [Moves]) -> (Int, Place) {
  blocks = blocks_of(tune)
  width = blocks.size
  var row = List.filled(width, zeros)
  var best: u16 = 0, place = Place { fragment: 0, tune: 0 }
  for i in reverse 0..fragment.size {
    if step_back(fragment[i], blocks, edit row, edit moves.chunk(i, width), edit best) is some(j) {
      place = Place { fragment: i, tune: j }
    }
  }

  (best, place)
}

// Turns a row into the one before it. If its highest cell is at least `best`, that becomes the
// best, and this returns its first position.
simd fn step_back(
  interval: Interval,
  tune: [Cells],
  edit row: [Cells],
  edit moves: [Moves],
  edit best: u16,
) -> Size? {
  require tune.size > 0, row.size == tune.size, moves.size == tune.size

  simd512.enable()
  one_below = u16.wrap(interval - 1)
  var highest = zeros, after = zeros, below_after = zeros
  for block in reverse 0..tune.size {
    var theirs = zeros, below = zeros, diagonal = zeros
    for k in 0..lane_count { (theirs[k], below[k]) = (tune[block][k], row[block][k]) }
    for k in 0..lane_count {
      diagonal[k] = if k + 1 < lane_count { below[k + 1] } else { below_after[k + 1 - lane_count] }
    }

    var bonus = zeros, paired = zeros, skipped = zeros, cells = zeros
    for k in 0..lane_count {
      bonus[k] = bonus_for(theirs[k] -% one_below)
      paired[k] = (diagonal[k] + bonus[k]).saturating_sub(gap_cost)
      skipped[k] = below[k].saturating_sub(gap_cost)
      cells[k] = max(paired[k], skipped[k])
    }

    along = after_gaps(cells, after[0])
    for k in 0..lane_count {
      cells[k] = max(cells[k], along[k])
      highest[k] = max(highest[k], cells[k])
    }

    // Ties are settled as they are in `alignment.cross_row`.
    earns = masks.bitmask_x32(k => cells[k] > 0)
    is_alike = masks.bitmask_x32(k => (bonus[k] > different_bonus) & (cells[k] == paired[k]))
    only_tune = masks.bitmask_x32(k => cells[k] == along[k]) & ~is_alike
    only_fragment = masks.bitmask_x32(k => cells[k] == skipped[k]) & ~is_alike & ~only_tune
    moves[block] = Moves { fragment: earns & ~only_tune, tune: earns & ~only_fragment }
    (row[block], after, below_after) = (cells, cells, below)
  }

  var top: u16 = 0
  for k in 0..lane_count { top = max(top, highest[k]) }
  if top < best { return none }

  best = top
  for block, cells in row {
    found = masks.bitmask_x32(k => cells[k] == top)
    if found != 0 { return block * lane_count + found.trailing_zeros() }
  }

  panic("the highest cell came from this row")
}

// `apart` is 1 for the same interval, and 0 or 2 for a near one.
inline fn bonus_for(apart: u16) -> u16 {
  if apart == 1 { same_bonus } else if apart <= 2 { near_bonus } else { different_bonus }
}

// Returns what each cell can earn by skipping notes of the tune. `beyond` follows the last cell.
inline fn after_gaps(cells: Cells, beyond: u16) -> Cells {
  nearby = look_ahead(look_ahead(shifted(cells, 1), 1), 2)
  var best = look_ahead(look_ahead(look_ahead(nearby, 4), 8), 16)
  for k in 0..lane_count {
    from_beyond = beyond.saturating_sub(gaps_to_end[k])
    best[k] = max(best[k], from_beyond).saturating_sub(gap_cost)
  }

  best
}

inline fn look_ahead(cells: Cells, gaps: Int) -> Cells {
  var best = shifted(cells, gaps)
  for k in 0..lane_count {
    best[k] = max(cells[k], best[k].saturating_sub(u16(gaps) * gap_cost))
  }

  best
}

inline fn shifted(cells: Cells, distance: Int) -> Cells {
  var later = zeros
  for k in 0..lane_count {
    later[k] = if k + distance < lane_count { cells[k + distance] } else { 0 }
  }

  later
}
