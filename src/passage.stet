// Finds the passage that `alignment.align` does, in one pass with vector instructions.
//
// It works out 32 cells of a row at a time, and keeps two bits for each, which say where a passage
// goes from there.
part proofs/passage

import masks
import cpu/simd512
import ./alignment { Alignment, Place, different_points, gap_points, near_points, same_points }
import ./alignment {
  cell, is_peak_from, is_shown, points_at, shown_move, starts_shown, tip, true_score,
}
import ./melody { Interval }

const lane_count = 32
type Cells = [u16; lane_count]
const zeros: Cells = [0; lane_count]

// A larger table is left to the plain function, which needs far less memory. This many cells take
// 4 MB, and their scores fit in 14 bits.
const most_cells = 1 << 24

// As in lanes.stet, every step pays for a gap, and a pair first gets that back in its bonus.
const gap_cost = u16(-gap_points)
const same_bonus = u16(same_points - gap_points)
const near_bonus = u16(near_points - gap_points)
const different_bonus = u16(different_points - gap_points)

const padding: u16 = 1000  // This is unlike any interval.
const gaps_to_end = costs_to_last_lane()

fn costs_to_last_lane() -> Cells {
  var costs = zeros
  for k in 0..lane_count { costs[k] = u16(lane_count - 1 - k) * gap_cost }
  costs
}

// The cells from which a passage moves on in the fragment, and in the tune.
data Moves { fragment: u32, tune: u32 }

const no_moves = Moves { fragment: 0, tune: 0 }

pub fn align(fragment: [Interval], tune: [Interval]) -> Alignment {
  claim is_shown(fragment, tune, result)
  claim same as alignment.align

  width = tune.size.ceil_div(lane_count)
  if width == 0 or fragment.size > most_cells / lane_count / width {
    return alignment.align(fragment, tune)
  }

  var moves = List.filled(fragment.size * width, no_moves)
  (score, start) = fill(fragment, tune, edit moves)
  var passage: List<Place> = [start], i = start.fragment, j = start.tune
  while i < fragment.size and j < tune.size {
    invariant starts_shown(fragment, tune, passage)
      and tip(passage) == Place { fragment: i, tune: j }
    decreases fragment.size + tune.size - i - j

    prove has_moves(fragment, tune, i, j / lane_count, moves[i * width + j / lane_count])
    here = moves[i * width + j / lane_count]
    (down, across) = ((here.fragment >> (j % lane_count)) & 1, (here.tune >> (j % lane_count)) & 1)
    prove (Int(down), Int(across)) == shown_move(fragment, tune, i, j)
    if down == 0 and across == 0 { break }
    (i, j) = (i + down, j + across)
    passage.push(Place { fragment: i, tune: j })
  }

  proof alignment.only_one_is_shown(
    fragment,
    tune,
    Alignment { score, passage },
    alignment.align(fragment, tune),
  )
  Alignment { score, passage }
}

// Returns just the score, for a table of any size, or none if it might not fit in a lane.
pub fn score_of(fragment: [Interval], tune: [Interval]) -> Int? {
  claim if result is some(score) { score == true_score(fragment, tune) }

  if tune.is_empty() { return 0 }
  if same_points * min(fragment.size, tune.size) > u16.max_value() - same_bonus { return none }

  blocks = blocks_of(tune)
  var row = List.filled(blocks.size, zeros), moves = List.filled(blocks.size, no_moves)
  var best: u16 = 0
  spec var place = Place { fragment: fragment.size, tune: 0 }
  for i in reverse 0..fragment.size {
    _peak = step_back(fragment, i, proof_only(tune), blocks, edit row, edit moves, edit best)
    spec place = if _peak is some(j) { Place { fragment: i, tune: j } } else { place }
  }

  proof alignment.peak_of_all_rows(fragment, tune, best, place)
  best
}

fn blocks_of(tune: [Interval]) -> List<Cells> {
  claim are_blocks(tune, result)

  var blocks = List.filled(tune.size.ceil_div(lane_count), [padding; lane_count])
  for j, interval in tune { blocks[j / lane_count][j % lane_count] = u16.wrap(interval) }

  blocks
}

// Returns the highest cell's score and place.
fn fill(fragment: [Interval], tune: [Interval], edit moves: [Moves]) -> (Int, Place) {
  proved require tune.size > 0 and fits(fragment, tune)
  proved require moves.size == fragment.size * tune.size.ceil_div(lane_count)
  claim result.0 == true_score(fragment, tune) and alignment.is_first_peak(fragment, tune, result.1)
  claim has_moves_from(fragment, tune, 0, moves)

  blocks = blocks_of(tune)
  width = blocks.size
  var row = List.filled(width, zeros)
  var best: u16 = 0, place = Place { fragment: fragment.size, tune: 0 }
  for i in reverse 0..fragment.size {
    // The row, its peak and the moves so far are all the plain table's.
    invariant is_row(fragment, tune, i, row)
      and is_peak_from(fragment, tune, i, best, place)
      and has_moves_from(fragment, tune, i, moves)

    edit row_moves = moves.chunk(i, width)
    peak = step_back(fragment, i, proof_only(tune), blocks, edit row, edit row_moves, edit best)
    if peak is some(j) { place = Place { fragment: i, tune: j } }
  }

  proof alignment.peak_of_all_rows(fragment, tune, best, place)
  (best, place)
}

// Turns row i + 1 into row i. If its highest cell is at least `best`, that becomes the
// best, and this returns its first position.
simd fn step_back(
  fragment: [Interval],
  i: Size,
  tune: ProofOnly<List<Interval>>,
  blocks: [Cells],
  edit row: [Cells],
  edit moves: [Moves],
  edit best: u16,
) -> Size? {
  require i < fragment.size, blocks.size > 0, row.size == blocks.size, moves.size == blocks.size
  proved require are_blocks(tune, blocks) and fits(fragment, tune)
  proved require is_row(fragment, tune, i + 1, row)
  claim is_row(fragment, tune, i, row)
  claim every block in 0..blocks.size { has_moves(fragment, tune, i, block, moves[block]) }
  claim every j in 0..tune.size + 1 { cell(fragment, tune, i, j) <= best }
  claim if result is some(first) {
    first < tune.size
      and cell(fragment, tune, i, first) == best >= old best
      and every j in 0..first { cell(fragment, tune, i, j) < best }
  } else {
    best == old best and every j in 0..tune.size + 1 { cell(fragment, tune, i, j) < best }
  }

  simd512.enable()
  one_below = u16.wrap(fragment[i] - 1)
  var highest = zeros, after = zeros, below_after = zeros
  for block in reverse 0..blocks.size {
    invariant every b in 0..block { is_block(fragment, tune, i + 1, b, row[b]) }
    invariant every b in block..row.size { is_block(fragment, tune, i, b, row[b]) }
    invariant every b in block..row.size { has_moves(fragment, tune, i, b, moves[b]) }
    invariant is_block(fragment, tune, i, block, after)
    invariant is_block(fragment, tune, i + 1, block, below_after)
    invariant every k in 0..lane_count {
      (every b in block..row.size { row[b][k] <= highest[k] })
        and (highest[k] == 0 or any b in block..row.size { row[b][k] == highest[k] })
    }

    var theirs = zeros, below = zeros
    for k in 0..lane_count { (theirs[k], below[k]) = (blocks[block][k], row[block][k]) }
    (cells, block_moves) = next_block(one_below, theirs, below, below_after, after)
    proof block_is_right(
      fragment, tune, i, block, theirs, below, below_after, after, cells, block_moves,
    )
    for k in 0..lane_count { highest[k] = max(highest[k], cells[k]) }
    moves[block] = block_moves
    (row[block], after, below_after) = (cells, cells, below)
  }

  var top: u16 = 0
  for k in 0..lane_count { top = max(top, highest[k]) }
  prove every j in 0..tune.size + 1 { cell(fragment, tune, i, j) <= top } by {
    row_has_cell(fragment, tune, i, row, j)
  }

  if top < best { return none }

  best = top
  for block, cells in row {
    invariant every j in 0..block * lane_count { cell(fragment, tune, i, j) < top }
    invariant every b in 0..block {
      every k in 0..lane_count { row[b][k] != top }
    }

    found = masks.bitmask_x32(k => cells[k] == top)
    prove every j in block * lane_count..(block + 1) * lane_count {
      cell(fragment, tune, i, j) == cells[j - block * lane_count]
    }

    if found != 0 { return block * lane_count + found.trailing_zeros() }
  }

  panic("the highest cell came from this row")
}

// Works out a block's cells from those below them, and from the blocks that follow in both rows.
inline fn next_block(
  one_below: u16,
  theirs: Cells,
  below: Cells,
  below_after: Cells,
  after: Cells,
) -> (Cells, Moves) {
  proved require has_room(below) and has_room(below_after)
  claim every k in 0..lane_count {
    follows_rule(
      Int(bonus_for(theirs[k] -% one_below)) - 1,
      next_of(below, below_after, k),
      below[k],
      next_of(result.0, after, k),
      result.0[k],
      move_at(result.1, k),
    )
  }

  var diagonal = zeros
  for k in 0..lane_count {
    diagonal[k] = if k + 1 < lane_count { below[k + 1] } else { below_after[k + 1 - lane_count] }
  }

  var bonus = zeros, paired = zeros, skipped = zeros, cells = zeros
  for k in 0..lane_count {
    bonus[k] = bonus_for(theirs[k] -% one_below)
    paired[k] = (diagonal[k] + bonus[k]).saturating_sub(gap_cost)
    skipped[k] = below[k].saturating_sub(gap_cost)
    cells[k] = max(paired[k], skipped[k])
  }

  along = after_gaps(cells, after[0])
  for k in 0..lane_count { cells[k] = max(cells[k], along[k]) }
  prove every k in 0..lane_count { along[k] == max(next_of(cells, after, k) - 1, 0) }

  // Ties are settled as they are in `alignment.cross_row`.
  earns = masks.bitmask_x32(k => cells[k] > 0)
  is_alike = masks.bitmask_x32(k => (bonus[k] > different_bonus) & (cells[k] == paired[k]))
  only_tune = masks.bitmask_x32(k => cells[k] == along[k]) & ~is_alike
  only_fragment = masks.bitmask_x32(k => cells[k] == skipped[k]) & ~is_alike & ~only_tune
  (cells, Moves { fragment: earns & ~only_tune, tune: earns & ~only_fragment })
}

// `apart` is 1 for the same interval, and 0 or 2 for a near one.
inline fn bonus_for(apart: u16) -> u16 {
  if apart == 1 { same_bonus } else if apart <= 2 { near_bonus } else { different_bonus }
}

// Returns what each cell can earn by skipping notes of the tune. `beyond` follows the last cell.
inline fn after_gaps(cells: Cells, beyond: u16) -> Cells {
  claim result[lane_count - 1] == max(beyond - 1, 0)
  claim every k in 0..lane_count - 1 { result[k] == max(max(cells[k + 1], result[k + 1]) - 1, 0) }

  nearby = look_ahead(look_ahead(shifted(cells, 1), 1), 2)
  var best = look_ahead(look_ahead(look_ahead(nearby, 4), 8), 16)
  prove every k in 0..lane_count { best[k] == best_ahead(cells, k + 1, lane_count) }
  prove every k in 0..lane_count { best[k] == best_ahead(cells, k + 1, lane_count - 1 - k) }
  for k in 0..lane_count {
    from_beyond = beyond.saturating_sub(gaps_to_end[k])
    best[k] = max(best[k], from_beyond).saturating_sub(gap_cost)
  }

  best
}

inline fn look_ahead(cells: Cells, gaps: Int) -> Cells {
  proved require 0 < gaps < lane_count
  claim every first: Cells {
    if looks_ahead(first, gaps, cells) { looks_ahead(first, 2 * gaps, result) }
  } by {
    prove every k in 0..lane_count {
      best_ahead(first, k + 1, 2 * gaps)
        == max(best_ahead(first, k + 1, gaps), best_ahead(first, k + 1 + gaps, gaps) - gaps)
    } by {
      best_ahead_splits(first, k + 1, gaps, gaps)
    }
  }

  var best = shifted(cells, gaps)
  for k in 0..lane_count {
    best[k] = max(cells[k], best[k].saturating_sub(u16(gaps) * gap_cost))
  }

  best
}

inline fn shifted(cells: Cells, distance: Int) -> Cells {
  proved require 0 < distance < lane_count
  claim every k in 0..lane_count {
    result[k] == if k + distance < lane_count { cells[k + distance] } else { 0 }
  }

  var later = zeros
  for k in 0..lane_count {
    later[k] = if k + distance < lane_count { cells[k + distance] } else { 0 }
  }

  later
}
