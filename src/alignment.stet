// Plain Smith-Waterman local alignment of a fragment's intervals against one tune's.
//
// The table is filled from the last notes to the first, so a cell holds the most that a passage
// starting there can earn. That gives the same scores as the usual direction does.
import ./melody { Interval }

pub const same_points = 4
pub const near_points = 0  // The intervals are a semitone apart, as after a forgotten sharp.
pub const different_points = -2
pub const gap_points = -2  // This is for each interval that only one side has.

pub fn pair_points(a: Interval, b: Interval) -> Int {
  match Int(a) - Int(b) {
    0 => same_points
    -1 | 1 => near_points
    else => different_points
  }
}

// The claims use this in place of the constants above, so that a slip there can't go unnoticed.
spec fn stated_pair_points(a: Int, b: Int) -> Int {
  if a == b { 4 } else if a == b + 1 or b == a + 1 { 0 } else { -2 }
}

// The table's cell for note i of the fragment and note j of the tune.
spec fn cell(fragment: [Interval], tune: [Interval], i: Int, j: Int) -> Int {
  decreases fragment.size + tune.size - i - j
  claim result >= 0

  if not (0 <= i < fragment.size and 0 <= j < tune.size) { return 0 }
  paired = stated_pair_points(fragment[i], tune[j]) + cell(fragment, tune, i + 1, j + 1)
  skipped = max(cell(fragment, tune, i + 1, j), cell(fragment, tune, i, j + 1)) - 2
  max(max(paired, skipped), 0)
}

spec fn is_row(fragment: [Interval], tune: [Interval], i: Int, row: [Int]) -> Bool {
  row.size == tune.size + 1 and every j in 0..row.size { row[j] == cell(fragment, tune, i, j) }
}

// Turns row i + 1 of the table into row i.
fn step_back(fragment: [Interval], tune: [Interval], i: Size, edit row: [Int]) {
  proved require i < fragment.size and is_row(fragment, tune, i + 1, row)
  claim is_row(fragment, tune, i, row)

  interval = fragment[i]
  var diagonal = 0, right = 0
  for j in reverse 0..tune.size {
    invariant every k in 0..j { row[k] == cell(fragment, tune, i + 1, k) }
    invariant every k in j..row.size { row[k] == cell(fragment, tune, i, k) }
    invariant diagonal == cell(fragment, tune, i + 1, j) and right == cell(fragment, tune, i, j)

    below = row[j]
    paired = diagonal + pair_points(interval, tune[j])
    right = max(max(max(paired, below + gap_points), 0), right + gap_points)
    row[j] = right
    diagonal = below
  }
}

// A note of the fragment and a note of the tune, each counted from 0.
pub data Place { fragment: Size, tune: Size }

data Peak { score: Int, place: Place }

// Finds the table's highest cell. Of several, it's the earliest in the fragment, and then the tune.
fn peak(fragment: [Interval], tune: [Interval]) -> Peak {
  claim result.place.fragment <= fragment.size and result.place.tune <= tune.size
  claim result.score == cell(fragment, tune, result.place.fragment, result.place.tune)
  claim every i in 0..fragment.size {
    every j in 0..tune.size { cell(fragment, tune, i, j) <= result.score }
  }

  var row = List.filled(tune.size + 1, 0)
  var best = Peak { score: 0, place: Place { fragment: fragment.size, tune: 0 } }
  for i in reverse 0..fragment.size {
    invariant is_row(fragment, tune, i, row)
    invariant best.place.fragment <= fragment.size and best.place.tune <= tune.size
    invariant best.score == cell(fragment, tune, best.place.fragment, best.place.tune)
    invariant every k in i..fragment.size {
      every j in 0..tune.size { cell(fragment, tune, k, j) <= best.score }
    }

    step_back(fragment, tune, i, edit row)
    j = row.find_max_by(score => score) else panic("a row has a cell for the last note")
    if row[j] >= best.score {
      best = Peak { score: row[j], place: Place { fragment: i, tune: j } }
    }
  }

  best
}

pub fn score(fragment: [Interval], tune: [Interval]) -> Int { peak(fragment, tune).score }
