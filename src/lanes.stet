// Scores a fragment against many tunes side by side, with one tune in each lane of a vector.
//
// Tunes are sorted by length and taken 64 at a time, so that little of a group is padding. A group
// is scored in 8-bit lanes, and again in wider ones if a score might not have fitted.
import parallel
import cpu/simd512
import ./alignment { different_points, gap_points, near_points, same_points }
import ./melody { Interval, Pitch }
import ./passage
import ./tile { Column, Tile, lane_count, piece_size }

// How many of the fragment's intervals go along the tunes in one pass. Their cells stay in
// registers, so only one row in four is stored.
const strip_size = 4

// These stand after the end of a tune or a fragment. As bytes, they're more than a semitone from
// every interval and from each other, so a passage that runs into them only loses points.
const tune_padding: u8 = 136
const fragment_padding: u8 = 120

// Every step pays for a gap, and a pair of intervals first gets that back as part of its bonus. So
// the lanes need no sign, and a saturating subtraction keeps each cell from going below 0.
const gap_cost = u8(-gap_points)
const same_bonus = u8(same_points - gap_points)
const near_bonus = u8(near_points - gap_points)

claim different_points == gap_points  // So any other pair gets no bonus.

// Lays out the intervals of the tunes at the positions in `members`, with a tune in each lane.
simd fn columns_of(tunes: [[u8]], members: [Int]) -> List<Column> {
  require members.size <= lane_count

  simd512.enable()
  longest = members.map(member => tunes[member].size).max() else 0
  var columns = List.filled(longest.round_up(piece_size), [tune_padding; lane_count])
  var pieces: Tile = [0; lane_count * piece_size], last = [u8(0); lane_count]
  var sizes = [u8(0); lane_count]
  for start in 0..longest by piece_size {
    for lane, member in members {
      rest = tunes[member][min(start, tunes[member].size)..]
      sizes[lane] = u8(min(rest.size, piece_size))
      edit piece = pieces[tile.offset(lane)..tile.offset(lane) + piece_size]
      if rest.size >= piece_size {
        piece.copy_from(rest[..piece_size])
      } else {
        piece[..rest.size].copy_from(rest)
      }
    }

    edit out = columns[start..start + piece_size]
    tile.each_column(pieces, edit last, (n, intervals) => {
      for k in 0..lane_count {
        out[n][k] = if u8(n) < sizes[k] { intervals[k] } else { tune_padding }
      }
    })
  }

  columns.truncate(longest)
  if longest > 0 { columns[0] = [tune_padding; lane_count] }  // Nothing leads to a first note.
  columns
}

// An unsigned number that a lane can hold. A sum may wrap, and `sweep` then gives no answer.
trait Cell {
  plus(self, points: u8) -> Self
  minus(self, points: u8) -> Self
  as_int(self) -> Int
}

u8 is Cell {
  fn plus(self, points: u8) -> u8 { self +% points }
  fn minus(self, points: u8) -> u8 { @saturating_sub(points) }
  fn as_int(self) -> Int { self }
}

u16 is Cell {
  fn plus(self, points: u8) -> u16 { self +% u16(points) }
  fn minus(self, points: u8) -> u16 { @saturating_sub(points) }
  fn as_int(self) -> Int { self }
}

u32 is Cell {
  fn plus(self, points: u8) -> u32 { self +% u32(points) }
  fn minus(self, points: u8) -> u32 { @saturating_sub(points) }
  fn as_int(self) -> Int { self }
}

// Each byte is one less than its interval, so that subtracting it leaves 1 for the same
// interval, and 0 or 2 for a near one.
type Strip = [u8; strip_size]

fn strips_of(fragment: [Interval]) -> List<Strip> {
  var strips = List.filled(fragment.size.ceil_div(strip_size), [fragment_padding - 1; strip_size])
  for at, interval in fragment {
    strips[at / strip_size][at % strip_size] = u8.wrap(interval - 1)
  }

  strips
}

// Returns each lane's score, or none if a sum may have passed `limit`, the largest T.
simd fn sweep<T: Cell + Number>(
  columns: [Column],
  strips: [Strip],
  limit: T,
) -> [Int; lane_count]? {
  simd512.enable()
  zero: T = 0
  ceiling = limit.minus(same_bonus - 1)  // Any cell that's below this has room for a bonus.
  var last_row = List.filled(columns.size, [zero; lane_count]), best = [zero; lane_count]
  for strip in strips {
    var left = [[zero; lane_count]; strip_size], corner = [zero; lane_count]
    for at, column in columns {
      var above = last_row[at], diagonal = copy corner
      corner = above
      for row in 0..strip_size {
        for k in 0..lane_count {
          apart = column[k] -% strip[row]
          unless_same = if apart <= 2 { diagonal[k].plus(near_bonus) } else { diagonal[k] }
          paired = if apart == 1 { diagonal[k].plus(same_bonus) } else { unless_same }
          cell = max(max(paired, left[row][k]), above[k]).minus(gap_cost)
          diagonal[k] = left[row][k]
          left[row][k] = cell
          above[k] = cell
          best[k] = max(best[k], cell)
        }
      }

      last_row[at] = above
    }

    var highest = zero
    for k in 0..lane_count { highest = max(highest, best[k]) }
    if highest >= ceiling { return none }
  }

  var widened = [0; lane_count]
  for k in 0..lane_count { widened[k] = best[k].as_int() }
  widened
}

fn group_scores(columns: [Column], strips: [Strip]) -> [Int; lane_count] {
  sweep(columns, strips, u8.max_value())
    else sweep(columns, strips, u16.max_value())
    else sweep(columns, strips, u32.max_value())
    else panic("a score of 2^32 takes a table of 2^60 cells, which no run can finish")
}

// A group takes as much time and memory as if all its tunes were the longest. So if a few huge
// tunes have most of its notes, this scores each by itself. Otherwise it returns none.
fn scores_one_by_one(fragment: [Interval], tunes: [[u8]], members: [Int]) -> [Int; lane_count]? {
  sizes = members.map(member => Int(tunes[member].size))
  longest = try sizes.max()
  if longest < 4096 or sizes.sum() > 6 * longest { return none }

  var all = [0; lane_count]
  for lane, member in members {
    all[lane] = try passage.score_of(fragment, melody.intervals(tunes[member].map(n => Pitch(n))))
  }

  all
}

// Returns every tune's score, in their order. Their notes have to be MIDI numbers of a piano's
// keys.
pub fn scores(fragment: [Interval], tunes: [[u8]]) -> List<Int> {
  strips = strips_of(fragment)
  var order = List.filled_by(tunes.size, at => Int(at))
  if tunes.size > lane_count { order.sort_by_int(at => -tunes[at].size) }
  groups = order.chunks(lane_count).list()
  by_group = parallel.map(groups, members => {
    scores_one_by_one(fragment, tunes, members)
      else group_scores(columns_of(tunes, members), strips)
  })

  var all = List.filled(tunes.size, 0)
  for n, member in order { all[member] = by_group[n / lane_count][n % lane_count] }
  all
}
