// What the vectors in passage.stet hold, in terms of the plain table.
part of passage

// Every cell fits in a lane, with room for a bonus.
spec fn fits(fragment: [Interval], tune: [Interval]) -> Bool {
  2 * min(fragment.size, tune.size) <= 65_532
}

spec fn has_room(cells: Cells) -> Bool {
  every k in 0..lane_count { cells[k] <= 65_532 }
}

// A lane holds the tune's interval j, if that's before `end`.
spec fn lane_for(tune: [Interval], end: Int, j: Int) -> Int {
  if 0 <= j < min(end, tune.size) { Int(tune[j]).floor_mod(1 << 16) } else { padding }
}

spec fn are_blocks_up_to(tune: [Interval], end: Int, blocks: [Cells]) -> Bool {
  blocks.size == tune.size.ceil_div(lane_count) and every b in 0..blocks.size {
    every k in 0..lane_count { blocks[b][k] == lane_for(tune, end, b * lane_count + k) }
  }
}

spec fn are_blocks(tune: [Interval], blocks: [Cells]) -> Bool {
  are_blocks_up_to(tune, tune.size, blocks)
}

spec fn is_block(fragment: [Interval], tune: [Interval], i: Int, block: Int, cells: Cells) -> Bool {
  every k in 0..lane_count { cells[k] == cell(fragment, tune, i, block * lane_count + k) }
}

spec fn is_row(fragment: [Interval], tune: [Interval], i: Int, row: [Cells]) -> Bool {
  row.size == tune.size.ceil_div(lane_count)
    and every block in 0..row.size { is_block(fragment, tune, i, block, row[block]) }
}

proof fn row_has_cell(fragment: [Interval], tune: [Interval], i: Int, row: [Cells], j: Int) {
  require is_row(fragment, tune, i, row), j >= 0

  claim cell(fragment, tune, i, j)
    == if j < tune.size { row[j / lane_count][j % lane_count] } else { 0 }
}

spec fn move_at(moves: Moves, k: Int) -> (Int, Int) {
  (Int(has_bit32(moves.fragment, k)), Int(has_bit32(moves.tune, k)))
}

spec fn has_moves(
  fragment: [Interval],
  tune: [Interval],
  i: Int,
  block: Int,
  moves: Moves,
) -> Bool {
  opaque

  every k in 0..lane_count {
    move_at(moves, k) == shown_move(fragment, tune, i, block * lane_count + k)
  }
}

// The moves have been filled in for the rows from `first` on.
spec fn has_moves_from(fragment: [Interval], tune: [Interval], first: Int, moves: [Moves]) -> Bool {
  width = tune.size.ceil_div(lane_count)
  width > 0
    and first >= 0
    and moves.size == fragment.size * width
    and every at in first * width..moves.size {
      has_moves(fragment, tune, at / width, at % width, moves[at])
    }
}

// The cell after lane k's, which for the last lane is in the next block.
spec fn next_of(cells: Cells, after: Cells, k: Int) -> Int {
  if 0 <= k < lane_count - 1 { cells[k + 1] } else { after[0] }
}

// How a cell and its move follow from its pair's points and its three neighbors.
spec fn follows_rule(
  points: Int,
  diagonal: Int,
  below: Int,
  right: Int,
  here: Int,
  move: (Int, Int),
) -> Bool {
  here == max(max(diagonal + points, max(below, right) - 1), 0)
    and move
      == if here == 0 {
        (0, 0)
      } else if points >= 0 and here == diagonal + points {
        (1, 1)
      } else if here == right - 1 {
        (0, 1)
      } else if here == below - 1 {
        (1, 0)
      } else {
        (1, 1)
      }
}

proof fn block_is_right(
  fragment: [Interval],
  tune: [Interval],
  i: Int,
  block: Int,
  theirs: Cells,
  below: Cells,
  below_after: Cells,
  after: Cells,
  cells: Cells,
  moves: Moves,
) {
  require 0 <= i < fragment.size, block >= 0
  require every k in 0..lane_count {
    theirs[k] == lane_for(tune, tune.size, block * lane_count + k)
  }

  require is_block(fragment, tune, i + 1, block, below)
  require is_block(fragment, tune, i + 1, block + 1, below_after)
  require is_block(fragment, tune, i, block + 1, after)
  require every k in 0..lane_count {
    follows_rule(
      Int(bonus_for(theirs[k] -% u16.wrap(fragment[i] - 1))) - 1,
      next_of(below, below_after, k),
      below[k],
      next_of(cells, after, k),
      cells[k],
      move_at(moves, k),
    )
  }

  claim is_block(fragment, tune, i, block, cells) and has_moves(fragment, tune, i, block, moves)

  first = block * lane_count
  prove every k in 0..lane_count {
    Int(bonus_for(theirs[k] -% u16.wrap(fragment[i] - 1))) - 1
      == points_at(fragment, tune, i, first + k)
  }

  prove every k in 0..lane_count {
    next_of(below, below_after, k) == cell(fragment, tune, i + 1, first + k + 1)
  }

  prove every back in 0..lane_count {
    cells[31 - back] == cell(fragment, tune, i, first + 31 - back)
  }
}

// The best of the `count` cells from `first` on, less a point for each that's passed over.
spec fn best_ahead(cells: Cells, first: Int, count: Int) -> Int {
  decreases count
  claim result >= 0

  if count <= 0 or not (0 <= first < lane_count) { return 0 }
  max(cells[first], best_ahead(cells, first + 1, count - 1) - 1)
}

spec fn looks_ahead(cells: Cells, count: Int, best: Cells) -> Bool {
  every k in 0..lane_count { best[k] == best_ahead(cells, k + 1, count) }
}

proof fn best_ahead_splits(cells: Cells, first: Int, near: Int, far: Int) {
  require first >= 0, near >= 0, far >= 0
  decreases near

  claim best_ahead(cells, first, near + far)
    == max(best_ahead(cells, first, near), best_ahead(cells, first + near, far) - near)

  if near > 0 { best_ahead_splits(cells, first + 1, near - 1, far) }
}
