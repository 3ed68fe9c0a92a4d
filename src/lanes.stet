// Scores a fragment against many tunes side by side, with one tune in each lane of a vector.
//
// Tunes are sorted by length and taken 32 at a time, so that little of a group is padding. A group
// is scored in 8-bit lanes, and again in wider ones if a score might not have fitted.
import parallel
import ./alignment { different_points, gap_points, near_points, same_points }
import ./melody { Interval }

const lane_count = 32

// How many of the fragment's intervals go along the tunes in one pass. Their cells stay in
// registers, so only one row in four is stored.
const strip_size = 4

// These stand after the end of a tune or a fragment. As bytes, they're more than a semitone from
// every interval and from each other, so a passage that runs into them only loses points.
const tune_padding: u8 = 136
const fragment_padding: u8 = 120

// Every step pays for a gap, and a pair of intervals first gets that back as part of its bonus. So
// the lanes need no sign, and a saturating subtraction keeps each cell from going below 0.
const gap_cost = u8(-gap_points)

// These are for a tune's interval that's a semitone below the fragment's, the same, a semitone
// above it or anything else.
const bonuses: [u8; 4] = [
  u8(near_points - gap_points),
  u8(same_points - gap_points),
  u8(near_points - gap_points),
  u8(different_points - gap_points),
]

// One interval from each tune of a group.
type Column = [u8; lane_count]

// `members` has the position in the collection of each lane's tune.
type Group { members: List<Int>, columns: List<Column> }

fn Group.new(tunes: [List<Interval>], members: [Int]) -> Group {
  require members.size <= lane_count

  longest = members.map(member => tunes[member].size).max() else 0
  var columns = List.filled(longest, [tune_padding; lane_count])
  for lane, member in members {
    for at, interval in tunes[member] { columns[at][lane] = u8.wrap(interval) }
  }

  Group { members, columns }
}

// An unsigned number that a lane can hold.
trait Cell {
  plus(self, points: u8) -> Self
  minus(self, points: u8) -> Self
  as_int(self) -> Int
}

u8 is Cell {
  fn plus(self, points: u8) -> u8 { @saturating_add(points) }
  fn minus(self, points: u8) -> u8 { @saturating_sub(points) }
  fn as_int(self) -> Int { self }
}

u16 is Cell {
  fn plus(self, points: u8) -> u16 { @saturating_add(points) }
  fn minus(self, points: u8) -> u16 { @saturating_sub(points) }
  fn as_int(self) -> Int { self }
}

u32 is Cell {
  fn plus(self, points: u8) -> u32 { @saturating_add(points) }
  fn minus(self, points: u8) -> u32 { @saturating_sub(points) }
  fn as_int(self) -> Int { self }
}

// Each byte is one less than its interval, so that subtracting it gives an index into `bonuses`.
type Strip = [u8; strip_size]

fn strips_of(fragment: [Interval]) -> List<Strip> {
  var strips = List.filled(fragment.size.ceil_div(strip_size), [fragment_padding - 1; strip_size])
  for at, interval in fragment {
    strips[at / strip_size][at % strip_size] = u8.wrap(interval - 1)
  }

  strips
}

// Returns each lane's score, or none if a sum may have stopped at `limit`, the largest T.
simd fn sweep<T: Cell + Number>(
  columns: [Column],
  strips: [Strip],
  limit: T,
) -> [Int; lane_count]? {
  zero: T = 0
  ceiling = limit.minus(gap_cost)  // A sum that saturates leaves its cell at exactly this.
  var last_row = List.filled(columns.size, [zero; lane_count]), best = [zero; lane_count]
  for strip in strips {
    var left = [[zero; lane_count]; strip_size], corner = [zero; lane_count]
    for at, column in columns {
      var above = last_row[at], diagonal = copy corner
      corner = above
      for row in 0..strip_size {
        for k in 0..lane_count {
          paired = diagonal[k].plus(bonuses[min(column[k] -% strip[row], 3)])
          cell = max(max(paired, left[row][k]), above[k]).minus(gap_cost)
          diagonal[k] = left[row][k]
          left[row][k] = cell
          above[k] = cell
          best[k] = max(best[k], cell)
        }
      }

      last_row[at] = above
    }

    var highest = zero
    for k in 0..lane_count { highest = max(highest, best[k]) }
    if highest >= ceiling { return none }
  }

  var scores = [0; lane_count]
  for k in 0..lane_count { scores[k] = best[k].as_int() }
  scores
}

fn Group.scores(self, strips: [Strip]) -> [Int; lane_count] {
  sweep(@columns, strips, u8.max_value())
    else sweep(@columns, strips, u16.max_value())
    else sweep(@columns, strips, u32.max_value())
    else panic("a score of 2^32 takes a table of 2^60 cells, which no run can finish")
}

// A collection's intervals, laid out for scoring.
pub type Scorer { tune_count: Size, groups: List<Group> }

pub fn Scorer.new(tunes: [List<Interval>]) -> Scorer {
  var order = List.filled_by(tunes.size, at => Int(at))
  order.sort_by_int(at => -tunes[at].size)
  groups = parallel.map(order.chunks(lane_count).list(), members => Group.new(tunes, members))
  Scorer { tune_count: tunes.size, groups }
}

// Returns every tune's score, in the collection's order.
pub fn Scorer.scores(self, fragment: [Interval]) -> List<Int> {
  strips = strips_of(fragment)
  by_group = parallel.map(@groups, group => group.scores(strips))
  var scores = List.filled(@tune_count, 0)
  for n, group in @groups {
    for lane, member in group.members { scores[member] = by_group[n][lane] }
  }

  scores
}
