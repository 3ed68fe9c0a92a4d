// Scores a fragment against many tunes side by side, with one tune in each lane of a vector.
//
// Tunes are sorted by length and taken 64 at a time, so that little of a group is padding. A group
// is scored in 8-bit lanes, and again in wider ones if a score might not have fitted.
part proofs/lanes

import parallel
import cpu/simd512
import ./alignment { different_points, gap_points, near_points, same_points, true_score }
import ./forward { ending }
import ./melody { Interval, Pitch, intervals_of, is_playable }
import ./passage
import ./tile { Column, Tile, lane_count, piece_size }

// How many of the fragment's intervals go along the tunes in one pass. Their cells stay in
// registers, so only one row in four is stored.
const strip_size = 4

// These stand after the end of a tune or a fragment. As bytes, they're more than a semitone from
// every interval and from each other, so a passage that runs into them only loses points.
const tune_padding: u8 = 136
const fragment_padding: u8 = 120

// Every step pays for a gap, and a pair of intervals first gets that back as part of its bonus. So
// the lanes need no sign, and a saturating subtraction keeps each cell from going below 0.
const gap_cost = u8(-gap_points)
const same_bonus = u8(same_points - gap_points)
const near_bonus = u8(near_points - gap_points)

claim different_points == gap_points  // So any other pair gets no bonus.

// Lays out the intervals of the tunes at the positions in `members`, with a tune in each lane.
simd fn columns_of(tunes: [[u8]], members: [Int]) -> List<Column> {
  require members.size <= lane_count
  claim every lane, member in members { lane_has(result, lane, tunes[member]) }

  simd512.enable()
  longest = members.map(member => tunes[member].size).max() else 0
  var columns = List.filled(longest.round_up(piece_size), [tune_padding; lane_count])
  var pieces: Tile = [0; lane_count * piece_size], last = [u8(0); lane_count]
  var sizes = [u8(0); lane_count]
  for start in 0..longest by piece_size {
    invariant every lane, member in members {
      lane_has_up_to(columns, lane, tunes[member], start)
        and (not (0 < start <= tunes[member].size) or last[lane] == tunes[member][start - 1])
    }

    for lane, member in members {
      invariant every done in 0..lane {
        has_piece(pieces, done, sizes[done], tunes[members[done]], start)
      }

      rest = tunes[member][min(start, tunes[member].size)..]
      sizes[lane] = u8(min(rest.size, piece_size))
      edit piece = pieces[tile.offset(lane)..tile.offset(lane) + piece_size]
      if rest.size >= piece_size {
        piece.copy_from(rest[..piece_size])
      } else {
        piece[..rest.size].copy_from(rest)
      }
    }

    turn_pieces(pieces, sizes, edit last, edit columns[start..start + piece_size])
  }

  columns.truncate(longest)
  if longest > 0 { columns[0] = [tune_padding; lane_count] }  // Nothing leads to a first note.
  columns
}

// Writes a column for each place in the pieces. A lane gets padding after its `sizes` notes.
inline fn turn_pieces(pieces: Tile, sizes: Column, edit last: Column, edit out: [Column]) {
  require out.size == piece_size
  claim every k in 0..lane_count { last[k] == tile.note_in(pieces, k, piece_size - 1) }
  claim are_turned(out, piece_size, pieces, sizes, old last)

  tile.each_column(pieces, edit last, (n, intervals) => {
    for k in 0..lane_count {
      out[n][k] = if u8(n) < sizes[k] { intervals[k] } else { tune_padding }
    }
  })
}

// An unsigned number that a lane can hold. A sum may wrap, and `sweep` then gives no answer.
trait Cell {
  plus(self, points: u8) -> Self
  minus(self, points: u8) -> Self
  as_int(self) -> Int
}

u8 is Cell {
  fn plus(self, points: u8) -> u8 { self +% points }
  fn minus(self, points: u8) -> u8 { @saturating_sub(points) }
  fn as_int(self) -> Int { self }
}

u16 is Cell {
  fn plus(self, points: u8) -> u16 { self +% u16(points) }
  fn minus(self, points: u8) -> u16 { @saturating_sub(points) }
  fn as_int(self) -> Int { self }
}

u32 is Cell {
  fn plus(self, points: u8) -> u32 { self +% u32(points) }
  fn minus(self, points: u8) -> u32 { @saturating_sub(points) }
  fn as_int(self) -> Int { self }
}

// Each byte is one less than its interval, so that subtracting it leaves 1 for the same
// interval, and 0 or 2 for a near one.
type Strip = [u8; strip_size]

fn strips_of(fragment: [Interval]) -> List<Strip> {
  claim are_strips(result, fragment, fragment.size)

  var strips = List.filled(fragment.size.ceil_div(strip_size), [fragment_padding - 1; strip_size])
  for at, interval in fragment {
    strips[at / strip_size][at % strip_size] = u8.wrap(interval - 1)
  }

  strips
}

// Works out a cell in every lane. It becomes `left` for the next column, and `above` for the next
// row.
inline fn fill_cells<T: Cell + Number>(
  column: Column,
  one_below: u8,
  edit diagonal: [T; lane_count],
  edit left: [T; lane_count],
  edit above: [T; lane_count],
  edit best: [T; lane_count],
) {
  claim diagonal == old left and above == left
  claim every k in 0..lane_count { best[k] == max((old best)[k], left[k]) }

  // It's the textbook's cell, unless a sum wraps.
  claim every k in 0..lane_count {
    if (old diagonal)[k].plus(same_bonus) > (old diagonal)[k] {
      left[k].as_int() == next_cell(
        (old diagonal)[k].as_int() + byte_points(column[k], one_below),
        (old left)[k].as_int(),
        (old above)[k].as_int(),
      )
    }
  }

  for k in 0..lane_count {
    apart = column[k] -% one_below
    unless_same = if apart <= 2 { diagonal[k].plus(near_bonus) } else { diagonal[k] }
    paired = if apart == 1 { diagonal[k].plus(same_bonus) } else { unless_same }
    cell = max(max(paired, left[k]), above[k]).minus(gap_cost)
    diagonal[k] = left[k]
    left[k] = cell
    above[k] = cell
    best[k] = max(best[k], cell)
  }
}

// Returns each lane's score, or none if a sum may have passed `limit`, the largest T.
simd fn sweep<T: Cell + Number>(
  columns: [Column],
  strips: [Strip],
  limit: T,
) -> [Int; lane_count]? {
  claim if result is some(found) {
    every k in 0..lane_count { is_highest(columns, strips, k, found[k]) }
  }

  simd512.enable()
  zero: T = 0
  ceiling = limit.minus(same_bonus - 1)  // Any cell that's below this has room for a bonus.
  var last_row = List.filled(columns.size, [zero; lane_count]), best = [zero; lane_count]
  for s, strip in strips {
    invariant every k in 0..lane_count {
      (best[k] < ceiling or s == 0)
        and is_highest_so_far(columns, strips, k, s, 0, best[k].as_int())
        and every c in 0..columns.size {
          last_row[c][k].as_int() == lane_cell(columns, strips, k, strip_size * s, c + 1)
        }
    }

    var left = [[zero; lane_count]; strip_size], corner = [zero; lane_count]
    for at, column in columns {
      // A lane's cells are exact for as long as its best is below the ceiling.
      invariant every k in 0..lane_count {
        if best[k] < ceiling {
          is_highest_so_far(columns, strips, k, s, at, best[k].as_int())
            and (every row in 0..strip_size {
              left[row][k].as_int() == lane_cell(columns, strips, k, strip_size * s + row + 1, at)
                and left[row][k] <= best[k]
            })
            and every c in 0..at {
              last_row[c][k].as_int() == lane_cell(columns, strips, k, strip_size * (s + 1), c + 1)
            }
        }
      }

      var above = last_row[at], diagonal = copy corner
      corner = above
      spec (old_left, old_best) = (left, best)
      for row in 0..strip_size {
        invariant every k in 0..lane_count { best[k] >= old_best[k] }
        invariant every k in 0..lane_count {
          if best[k] < ceiling {
            above[k].as_int() == lane_cell(columns, strips, k, strip_size * s + row, at + 1)
              and diagonal[k].as_int() == lane_cell(columns, strips, k, strip_size * s + row, at)
              and diagonal[k] <= best[k]
              and (best[k] == old_best[k] or is_a_cell(columns, strips, k, best[k].as_int()))
              and every r in 0..row {
                left[r][k].as_int() == lane_cell(columns, strips, k, strip_size * s + r + 1, at + 1)
                  and left[r][k] <= best[k]
              }
          }
        }

        fill_cells(column, strip[row], edit diagonal, edit left[row], edit above, edit best)
      }

      last_row[at] = above
    }

    var highest = zero
    for k in 0..lane_count {
      invariant every done in 0..k { best[done] <= highest }

      highest = max(highest, best[k])
    }

    if highest >= ceiling { return none }
  }

  var widened = [0; lane_count]
  for k in 0..lane_count { widened[k] = best[k].as_int() }
  widened
}

// A test lowers `u16_limit`, since it takes a billion cells to reach the real one.
fn group_scores(
  columns: [Column],
  strips: [Strip],
  u16_limit: u16 = u16.max_value(),
) -> [Int; lane_count] {
  claim every k in 0..lane_count { is_highest(columns, strips, k, result[k]) }

  sweep(columns, strips, u8.max_value())
    else sweep(columns, strips, u16_limit)
    else sweep(columns, strips, u32.max_value())
    else panic("a score of 2^32 takes a table of 2^60 cells, which no run can finish")
}

// A group takes as much time and memory as if all its tunes were the longest. So if a few huge
// tunes have most of its notes, this scores each by itself. Otherwise it returns none.
fn scores_one_by_one(fragment: [Interval], tunes: [[u8]], members: [Int]) -> [Int; lane_count]? {
  claim if result is some(found) { are_scores(fragment, tunes, members, found) }

  sizes = members.map(member => Int(tunes[member].size))
  longest = try sizes.max()
  if longest < 4096 or sizes.sum() > 6 * longest { return none }

  var all = [0; lane_count]
  for lane, member in members {
    invariant are_scores(fragment, tunes, members[..lane], all)

    notes = tunes[member].map(n => Pitch(n))
    all[lane] = try passage.score_of(fragment, melody.intervals(notes))
  }

  all
}

// Scores the tunes at the positions in `members`. `strips` are the fragment's.
fn scores_together(
  fragment: [Interval],
  strips: [Strip],
  tunes: [[u8]],
  members: [Int],
) -> [Int; lane_count] {
  proved require are_strips(strips, fragment, fragment.size)
  claim are_scores(fragment, tunes, members, result)

  if scores_one_by_one(fragment, tunes, members) is some(all) { return all }
  columns = columns_of(tunes, members)
  all = group_scores(columns, strips)
  prove every lane, member in members {
    if is_playable(tunes[member]) {
      all[lane] == true_score(fragment, intervals_of(tunes[member]))
    }
  } by {
    highest_is_the_score(columns, strips, lane, fragment, tunes[member], all[lane])
  }

  all
}

// Returns every tune's score, in their order. Their notes have to be MIDI numbers of a piano's
// keys.
pub fn scores(fragment: [Interval], tunes: [[u8]]) -> List<Int> {
  claim result.size == tunes.size
  claim every at, tune in tunes {
    if is_playable(tune) { result[at] == true_score(fragment, intervals_of(tune)) }
  }

  strips = strips_of(fragment)
  var order = List.filled_by(tunes.size, at => Int(at))
  if tunes.size > lane_count { order.sort_by_int(at => -tunes[at].size) }
  by_group = parallel.filled_by(tunes.size.ceil_div(lane_count), group => {
    scores_together(fragment, strips, tunes, order.chunk_up_to(group, lane_count))
  })

  var all = List.filled(tunes.size, 0)
  for n, member in order {
    invariant every done in order[..n] {
      if is_playable(tunes[done]) { all[done] == true_score(fragment, intervals_of(tunes[done])) }
    }

    all[member] = by_group[n / lane_count][n % lane_count]
  }

  all
}
