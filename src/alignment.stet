// Plain Smith-Waterman local alignment of a fragment's intervals against one tune's.
//
// The table is filled from the last notes to the first, so a cell holds the most that a passage
// starting there can earn. That gives the same scores as the usual direction does.
import ./melody { Interval }

pub const same_points = 2
pub const near_points = 0  // The intervals are a semitone apart, as after a forgotten sharp.
pub const different_points = -1
pub const gap_points = -1  // This is for each interval that only one side has.

pub fn pair_points(a: Interval, b: Interval) -> Int {
  match Int(a) - Int(b) {
    0 => same_points
    -1 | 1 => near_points
    else => different_points
  }
}

// The claims use this in place of the constants above, so that a slip there can't go unnoticed.
spec fn stated_pair_points(a: Int, b: Int) -> Int {
  if a == b { 2 } else if a == b + 1 or b == a + 1 { 0 } else { -1 }
}

// The table's cell for note i of the fragment and note j of the tune.
spec fn cell(fragment: [Interval], tune: [Interval], i: Int, j: Int) -> Int {
  decreases fragment.size + tune.size - i - j
  claim result >= 0

  if not (0 <= i < fragment.size and 0 <= j < tune.size) { return 0 }
  paired = stated_pair_points(fragment[i], tune[j]) + cell(fragment, tune, i + 1, j + 1)
  skipped = max(cell(fragment, tune, i + 1, j), cell(fragment, tune, i, j + 1)) - 1
  max(max(paired, skipped), 0)
}

spec fn is_row(fragment: [Interval], tune: [Interval], i: Int, row: [Int]) -> Bool {
  row.size == tune.size + 1 and every j in 0..row.size { row[j] == cell(fragment, tune, i, j) }
}

// Turns row i + 1 of the table into row i.
fn step_back(fragment: [Interval], tune: [Interval], i: Size, edit row: [Int]) {
  proved require i < fragment.size and is_row(fragment, tune, i + 1, row)
  claim is_row(fragment, tune, i, row)

  interval = fragment[i]
  var diagonal = 0, right = 0
  for j in reverse 0..tune.size {
    // The cells before j are still row i + 1's.
    invariant every k in 0..j { row[k] == cell(fragment, tune, i + 1, k) }

    // The rest are already row i's.
    invariant every k in j..row.size { row[k] == cell(fragment, tune, i, k) }
    invariant diagonal == cell(fragment, tune, i + 1, j) and right == cell(fragment, tune, i, j)

    below = row[j]
    paired = diagonal + pair_points(interval, tune[j])
    right = max(max(max(paired, below + gap_points), 0), right + gap_points)
    row[j] = right
    diagonal = below
  }
}

// A note of the fragment and a note of the tune, each counted from 0.
pub data Place { fragment: Size, tune: Size }

data Peak { score: Int, place: Place }

// Finds the table's highest cell. Of several, it's the earliest in the fragment, and then the tune.
fn peak(fragment: [Interval], tune: [Interval]) -> Peak {
  claim result.place.fragment <= fragment.size and result.place.tune <= tune.size
  claim result.score == cell(fragment, tune, result.place.fragment, result.place.tune)
  claim every i in 0..fragment.size {
    every j in 0..tune.size { cell(fragment, tune, i, j) <= result.score }
  }

  var row = List.filled(tune.size + 1, 0)
  var best = Peak { score: 0, place: Place { fragment: fragment.size, tune: 0 } }
  for i in reverse 0..fragment.size {
    step_back(fragment, tune, i, edit row)
    j = row.find_max_by(score => score) else panic("a row has a cell for the last note")
    if row[j] >= best.score {
      best = Peak { score: row[j], place: Place { fragment: i, tune: j } }
    }
  }

  best
}

pub fn score(fragment: [Interval], tune: [Interval]) -> Int { peak(fragment, tune).score }

// A step moves on by one note in the fragment, in the tune or in both.
spec fn is_step(from: Place, to: Place) -> Bool {
  0 <= to.fragment - from.fragment <= 1 and 0 <= to.tune - from.tune <= 1 and from != to
}

// A passage lists the places where the fragment and the tune line up, a step at a time.
pub spec fn is_passage(fragment: [Interval], tune: [Interval], places: [Place]) -> Bool {
  places.size > 0
    and (every place in places { place.fragment <= fragment.size and place.tune <= tune.size })
    and (every k in 1..places.size { is_step(places[k - 1], places[k]) })
}

spec fn stated_step_points(fragment: [Interval], tune: [Interval], from: Place, to: Place) -> Int {
  is_paired = from.fragment < to.fragment <= fragment.size and from.tune < to.tune <= tune.size
  if is_paired { stated_pair_points(fragment[from.fragment], tune[from.tune]) } else { -1 }
}

// Adds up the points for a passage's steps.
pub spec fn earned(fragment: [Interval], tune: [Interval], places: [Place]) -> Int {
  if places.size < 2 { return 0 }
  last = places.size - 1
  earned(fragment, tune, places[..last])
    + stated_step_points(fragment, tune, places[last - 1], places[last])
}

// Returns the points for each step of a passage.
pub fn step_points(fragment: [Interval], tune: [Interval], places: [Place]) -> List<Int> {
  claim if is_passage(fragment, tune, places) { result.sum() == earned(fragment, tune, places) }

  var points = List<Int>()
  for k in 1..places.size {
    invariant if is_passage(fragment, tune, places) {
      points.sum() == earned(fragment, tune, places[..k])
    }

    (from, to) = (places[k - 1], places[k])
    is_gap = from.fragment == to.fragment or from.tune == to.tune
    points.push(
      if is_gap { gap_points } else { pair_points(fragment[from.fragment], tune[from.tune]) }
    )
  }

  points
}

spec fn cell_at(fragment: [Interval], tune: [Interval], place: Place) -> Int {
  cell(fragment, tune, place.fragment, place.tune)
}

spec fn tip(places: [Place]) -> Place { places.last() else Place { fragment: 0, tune: 0 } }

// What a passage will have earned, if it's finished in the best way.
spec fn prospect(fragment: [Interval], tune: [Interval], places: [Place]) -> Int {
  earned(fragment, tune, places) + cell_at(fragment, tune, tip(places))
}

// Extends the passage until it reaches row `end` of the table, or has nothing more to earn.
//
// The whole table of a long fragment and a long tune wouldn't fit in memory. So this works out the
// middle row again from `end_row`, and follows each half in turn, keeping one row for each level.
fn follow(
  fragment: [Interval],
  tune: [Interval],
  end: Size,
  end_row: [Int],
  edit places: List<Place>,
) {
  proved require end <= fragment.size and is_row(fragment, tune, end, end_row)
  proved require is_passage(fragment, tune, places)
  proved require tip(places).fragment <= end
  claim is_passage(fragment, tune, places)
  claim prospect(fragment, tune, places) == prospect(fragment, tune, old places)
  claim tip(places).fragment <= end
  claim tip(places).fragment == end or cell_at(fragment, tune, tip(places)) == 0

  start = places[places.size - 1].fragment
  if start == end { return }
  middle = (start + end) / 2
  var row = copy end_row
  for i in reverse middle..end { step_back(fragment, tune, i, edit row) }

  if middle == start {
    cross_row(fragment, tune, row, end_row, edit places)
    return
  }

  follow(fragment, tune, middle, row, edit places)
  if places[places.size - 1].fragment == middle {
    follow(fragment, tune, end, end_row, edit places)
  }
}

// Extends the passage from `row` to `next_row`, unless it runs out of points to earn first.
fn cross_row(
  fragment: [Interval],
  tune: [Interval],
  row: [Int],
  next_row: [Int],
  edit places: List<Place>,
) {
  proved require is_passage(fragment, tune, places)
  proved require tip(places).fragment < fragment.size
  proved require is_row(fragment, tune, tip(places).fragment, row)
  proved require is_row(fragment, tune, tip(places).fragment + 1, next_row)
  claim is_passage(fragment, tune, places)
  claim prospect(fragment, tune, places) == prospect(fragment, tune, old places)
  claim tip(places).fragment <= tip(old places).fragment + 1
  claim tip(places).fragment == tip(old places).fragment + 1
    or cell_at(fragment, tune, tip(places)) == 0

  i = places[places.size - 1].fragment
  var j = places[places.size - 1].tune
  while row[j] > 0 {
    invariant tip(places) == Place { fragment: i, tune: j }

    // In a tie, alike intervals are paired, and otherwise a gap comes first. That shows an ornament
    // beside the gap, and lines up the note after it.
    points = pair_points(fragment[i], tune[j])
    next = if points > different_points and row[j] == next_row[j + 1] + points {
      Place { fragment: i + 1, tune: j + 1 }
    } else if row[j] == row[j + 1] + gap_points {
      Place { fragment: i, tune: j + 1 }
    } else if row[j] == next_row[j] + gap_points {
      Place { fragment: i + 1, tune: j }
    } else {
      Place { fragment: i + 1, tune: j + 1 }
    }

    places.push(next)
    if next.fragment > i { return }
    j += 1
  }
}

pub data Alignment { score: Int, passage: List<Place> }

// Finds the passage that earns the most.
pub fn align(fragment: [Interval], tune: [Interval]) -> Alignment {
  claim is_passage(fragment, tune, result.passage)
  claim earned(fragment, tune, result.passage) == result.score
  claim result.score == score(fragment, tune)

  best = peak(fragment, tune)
  var passage: List<Place> = [best.place]
  last_row = List.filled(tune.size + 1, 0)
  follow(fragment, tune, fragment.size, last_row, edit passage)
  Alignment { score: best.score, passage }
}

proof fn earns_at_most_its_cell(fragment: [Interval], tune: [Interval], places: [Place]) {
  require is_passage(fragment, tune, places)

  claim prospect(fragment, tune, places) <= cell_at(fragment, tune, places[0])

  if places.size > 1 {
    earns_at_most_its_cell(fragment, tune, places[..places.size - 1])
  }
}

pub proof fn no_passage_beats_the_score(fragment: [Interval], tune: [Interval], places: [Place]) {
  require is_passage(fragment, tune, places)

  claim earned(fragment, tune, places) <= score(fragment, tune)

  earns_at_most_its_cell(fragment, tune, places)
}
