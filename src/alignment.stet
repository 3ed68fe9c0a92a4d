// Plain Smith-Waterman local alignment of a fragment's intervals against one tune's.
//
// The table is filled from the last notes to the first, so a cell holds the most that a passage
// starting there can earn. That gives the same scores as the usual direction does.
part proofs/alignment

import ./melody { Interval }

pub const same_points = 2
pub const near_points = 0  // The intervals are a semitone apart, as after a forgotten sharp.
pub const different_points = -1
pub const gap_points = -1  // This is for each interval that only one side has.

pub fn pair_points(a: Interval, b: Interval) -> Int {
  match Int(a) - Int(b) {
    0 => same_points
    -1 | 1 => near_points
    else => different_points
  }
}

// The claims use this in place of the constants above, so that a slip there can't go unnoticed.
pub spec fn stated_pair_points(a: Int, b: Int) -> Int {
  if a == b { 2 } else if a == b + 1 or b == a + 1 { 0 } else { -1 }
}

// The points for pairing interval i with interval j. Padding beyond either melody matches nothing.
pub spec fn points_at(fragment: [Interval], tune: [Interval], i: Int, j: Int) -> Int {
  is_pair = 0 <= i < fragment.size and 0 <= j < tune.size
  if is_pair { stated_pair_points(fragment[i], tune[j]) } else { -1 }
}

// The table's cell for note i of the fragment and note j of the tune.
pub spec fn cell(fragment: [Interval], tune: [Interval], i: Int, j: Int) -> Int {
  decreases fragment.size + tune.size - i - j
  claim 0 <= result <= 2 * max(min(fragment.size - i, tune.size - j), 0)

  if not (0 <= i < fragment.size and 0 <= j < tune.size) { return 0 }
  paired = stated_pair_points(fragment[i], tune[j]) + cell(fragment, tune, i + 1, j + 1)
  skipped = max(cell(fragment, tune, i + 1, j), cell(fragment, tune, i, j + 1)) - 1
  max(max(paired, skipped), 0)
}

// The highest of row i's first `count` cells.
spec fn best_in_row(fragment: [Interval], tune: [Interval], i: Int, count: Int) -> Int {
  claim 0 <= result <= 2 * max(fragment.size - i, 0)
  claim every j in 0..count { cell(fragment, tune, i, j) <= result }
  claim result == 0 or any j in 0..count { cell(fragment, tune, i, j) == result }

  if count <= 0 { return 0 }
  max(best_in_row(fragment, tune, i, count - 1), cell(fragment, tune, i, count - 1))
}

spec fn best_in_rows(fragment: [Interval], tune: [Interval], count: Int) -> Int {
  claim 0 <= result <= 2 * fragment.size
  claim every i in 0..count { best_in_row(fragment, tune, i, tune.size) <= result }
  claim result == 0 or any i in 0..count { best_in_row(fragment, tune, i, tune.size) == result }

  if count <= 0 { return 0 }
  max(best_in_rows(fragment, tune, count - 1), best_in_row(fragment, tune, count - 1, tune.size))
}

// A tune's score is the table's highest cell. Every way of scoring claims to give this.
pub spec fn true_score(fragment: [Interval], tune: [Interval]) -> Int {
  opaque

  claim 0 <= result <= 2 * fragment.size

  best_in_rows(fragment, tune, fragment.size)
}

spec fn is_row(fragment: [Interval], tune: [Interval], i: Int, row: [Int]) -> Bool {
  row.size == tune.size + 1 and every j in 0..row.size { row[j] == cell(fragment, tune, i, j) }
}

// Turns row i + 1 of the table into row i.
fn step_back(fragment: [Interval], tune: [Interval], i: Size, edit row: [Int]) {
  proved require i < fragment.size and is_row(fragment, tune, i + 1, row)
  claim is_row(fragment, tune, i, row)

  interval = fragment[i]
  var diagonal = 0, right = 0
  for j in reverse 0..tune.size {
    // The cells before j are still row i + 1's.
    invariant every k in 0..j { row[k] == cell(fragment, tune, i + 1, k) }

    // The rest are already row i's.
    invariant every k in j..row.size { row[k] == cell(fragment, tune, i, k) }
    invariant diagonal == cell(fragment, tune, i + 1, j) and right == cell(fragment, tune, i, j)

    below = row[j]
    paired = diagonal + pair_points(interval, tune[j])
    right = max(max(max(paired, below + gap_points), 0), right + gap_points)
    row[j] = right
    diagonal = below
  }
}

// A note of the fragment and a note of the tune, each counted from 0.
pub data Place { fragment: Size, tune: Size }

// No passage that earns the score starts earlier in the fragment, or as early there and earlier in
// the tune.
pub spec fn is_first_peak(fragment: [Interval], tune: [Interval], place: Place) -> Bool {
  best = true_score(fragment, tune)
  place.fragment <= fragment.size
    and place.tune <= tune.size
    and cell_at(fragment, tune, place) == best
    and (every i in 0..place.fragment {
      every j in 0..tune.size + 1 { cell(fragment, tune, i, j) < best }
    })
    and (every j in 0..place.tune { cell(fragment, tune, place.fragment, j) < best })
}

data Peak { score: Int, place: Place }

// `place` has the first of the highest cells in the rows from `first` on, which is `score`.
pub spec fn is_peak_from(
  fragment: [Interval],
  tune: [Interval],
  first: Int,
  score: Int,
  place: Place,
) -> Bool {
  first <= place.fragment <= fragment.size
    and place.tune <= tune.size
    and cell_at(fragment, tune, place) == score
    and (every i in first..fragment.size {
      every j in 0..tune.size + 1 {
        cell(fragment, tune, i, j)
          <= if (i, j) < (place.fragment, place.tune) { score - 1 } else { score }
      }
    })
    and (place.fragment < fragment.size or place.tune == 0)
}

// Finds the table's highest cell. Of several, it's the earliest in the fragment, and then the tune.
fn peak(fragment: [Interval], tune: [Interval]) -> Peak {
  claim result.place.fragment <= fragment.size and result.place.tune <= tune.size
  claim result.score == true_score(fragment, tune)
  claim is_first_peak(fragment, tune, result.place)

  var row = List.filled(tune.size + 1, 0)
  var best = Peak { score: 0, place: Place { fragment: fragment.size, tune: 0 } }
  for i in reverse 0..fragment.size {
    // `best` is the first of the highest cells in the rows that are done.
    invariant is_peak_from(fragment, tune, i, best.score, best.place)

    step_back(fragment, tune, i, edit row)
    j = row.find_max_by(score => score) else panic("a row has a cell for the last note")
    if row[j] >= best.score {
      best = Peak { score: row[j], place: Place { fragment: i, tune: j } }
    }
  }

  proof peak_of_all_rows(fragment, tune, best.score, best.place)
  best
}

pub fn score(fragment: [Interval], tune: [Interval]) -> Int {
  claim result == true_score(fragment, tune)

  peak(fragment, tune).score
}

// A step moves on by one note in the fragment, in the tune or in both.
spec fn is_step(from: Place, to: Place) -> Bool {
  0 <= to.fragment - from.fragment <= 1 and 0 <= to.tune - from.tune <= 1 and from != to
}

// A passage lists the places where the fragment and the tune line up, a step at a time.
pub spec fn is_passage(fragment: [Interval], tune: [Interval], places: [Place]) -> Bool {
  places.size > 0
    and (every place in places { place.fragment <= fragment.size and place.tune <= tune.size })
    and (every k in 1..places.size { is_step(places[k - 1], places[k]) })
}

spec fn stated_step_points(fragment: [Interval], tune: [Interval], from: Place, to: Place) -> Int {
  is_paired = from.fragment < to.fragment <= fragment.size and from.tune < to.tune <= tune.size
  if is_paired { stated_pair_points(fragment[from.fragment], tune[from.tune]) } else { -1 }
}

// Adds up the points for a passage's steps.
pub spec fn earned(fragment: [Interval], tune: [Interval], places: [Place]) -> Int {
  if places.size < 2 { return 0 }
  last = places.size - 1
  earned(fragment, tune, places[..last])
    + stated_step_points(fragment, tune, places[last - 1], places[last])
}

pub spec fn are_step_points(
  fragment: [Interval],
  tune: [Interval],
  places: [Place],
  points: [Int],
) -> Bool {
  points.size == places.size - 1 and every k, each in points {
    each == stated_step_points(fragment, tune, places[k], places[k + 1])
  }
}

// Returns the points for each step of a passage.
pub fn step_points(fragment: [Interval], tune: [Interval], places: [Place]) -> List<Int> {
  claim if is_passage(fragment, tune, places) { result.sum() == earned(fragment, tune, places) }
  claim if is_passage(fragment, tune, places) { are_step_points(fragment, tune, places, result) }

  var points = List<Int>()
  for k in 1..places.size {
    invariant if is_passage(fragment, tune, places) {
      points.sum() == earned(fragment, tune, places[..k])
        and are_step_points(fragment, tune, places[..k], points)
    }

    (from, to) = (places[k - 1], places[k])
    is_gap = from.fragment == to.fragment or from.tune == to.tune
    points.push(
      if is_gap { gap_points } else { pair_points(fragment[from.fragment], tune[from.tune]) }
    )
  }

  points
}

pub spec fn cell_at(fragment: [Interval], tune: [Interval], place: Place) -> Int {
  cell(fragment, tune, place.fragment, place.tune)
}

pub spec fn tip(places: [Place]) -> Place { places.last() else Place { fragment: 0, tune: 0 } }

// Where the passage that's shown goes from a cell that earns something: (1, 1) for a pair, and
// (0, 1) or (1, 0) for a gap. In a tie, it pairs alike intervals, and otherwise takes a gap.
pub spec fn shown_move(fragment: [Interval], tune: [Interval], i: Int, j: Int) -> (Int, Int) {
  if not (0 <= i < fragment.size and 0 <= j < tune.size) { return (0, 0) }
  (here, points) = (cell(fragment, tune, i, j), stated_pair_points(fragment[i], tune[j]))
  if here == 0 { return (0, 0) }
  if points >= 0 and here == cell(fragment, tune, i + 1, j + 1) + points { return (1, 1) }
  if here == cell(fragment, tune, i, j + 1) - 1 { return (0, 1) }
  if here == cell(fragment, tune, i + 1, j) - 1 { return (1, 0) }
  (1, 1)
}

pub spec fn is_shown_step(fragment: [Interval], tune: [Interval], from: Place, to: Place) -> Bool {
  from != to
    and shown_move(fragment, tune, from.fragment, from.tune)
      == (to.fragment - from.fragment, to.tune - from.tune)
}

// The places are the start of the passage that's shown.
pub spec fn starts_shown(fragment: [Interval], tune: [Interval], places: [Place]) -> Bool {
  places.size > 0
    and is_first_peak(fragment, tune, places[0])
    and every k in 1..places.size { is_shown_step(fragment, tune, places[k - 1], places[k]) }
}

// Extends the passage until it reaches row `end` of the table, or has nothing more to earn.
//
// The whole table of a long fragment and a long tune wouldn't fit in memory. So this works out the
// middle row again from `end_row`, and follows each half in turn, keeping one row for each level.
fn follow(
  fragment: [Interval],
  tune: [Interval],
  end: Size,
  end_row: [Int],
  edit places: List<Place>,
) {
  proved require end <= fragment.size and is_row(fragment, tune, end, end_row)
  proved require starts_shown(fragment, tune, places)
  proved require tip(places).fragment <= end and tip(places).tune <= tune.size
  claim starts_shown(fragment, tune, places) and tip(places).tune <= tune.size
  claim tip(places).fragment <= end
  claim tip(places).fragment == end or cell_at(fragment, tune, tip(places)) == 0

  start = places[places.size - 1].fragment
  if start == end { return }
  middle = (start + end) / 2
  var row = copy end_row
  for i in reverse middle..end { step_back(fragment, tune, i, edit row) }

  if middle == start {
    cross_row(fragment, tune, row, end_row, edit places)
    return
  }

  follow(fragment, tune, middle, row, edit places)
  if places[places.size - 1].fragment == middle {
    follow(fragment, tune, end, end_row, edit places)
  }
}

// Extends the passage from `row` to `next_row`, unless it runs out of points to earn first.
fn cross_row(
  fragment: [Interval],
  tune: [Interval],
  row: [Int],
  next_row: [Int],
  edit places: List<Place>,
) {
  proved require starts_shown(fragment, tune, places)
  proved require tip(places).fragment < fragment.size and tip(places).tune <= tune.size
  proved require is_row(fragment, tune, tip(places).fragment, row)
  proved require is_row(fragment, tune, tip(places).fragment + 1, next_row)
  claim starts_shown(fragment, tune, places) and tip(places).tune <= tune.size
  claim tip(places).fragment <= tip(old places).fragment + 1
  claim tip(places).fragment == tip(old places).fragment + 1
    or cell_at(fragment, tune, tip(places)) == 0

  i = places[places.size - 1].fragment
  var j = places[places.size - 1].tune
  while row[j] > 0 {
    invariant tip(places) == Place { fragment: i, tune: j } and starts_shown(fragment, tune, places)

    // In a tie, alike intervals are paired, and otherwise a gap comes first. That shows an ornament
    // beside the gap, and lines up the note after it.
    points = pair_points(fragment[i], tune[j])
    next = if points > different_points and row[j] == next_row[j + 1] + points {
      Place { fragment: i + 1, tune: j + 1 }
    } else if row[j] == row[j + 1] + gap_points {
      Place { fragment: i, tune: j + 1 }
    } else if row[j] == next_row[j] + gap_points {
      Place { fragment: i + 1, tune: j }
    } else {
      Place { fragment: i + 1, tune: j + 1 }
    }

    places.push(next)
    if next.fragment > i { return }
    j += 1
  }
}

pub data Alignment { score: Int, passage: List<Place> }

// It's a passage, and its steps add up to its score, which is the tune's.
pub spec fn is_best_passage(fragment: [Interval], tune: [Interval], found: Alignment) -> Bool {
  is_passage(fragment, tune, found.passage)
    and earned(fragment, tune, found.passage) == found.score
    and found.score == true_score(fragment, tune)
}

// Of all the best passages, this is the one that's shown. It stops when there's no more to earn.
pub spec fn is_shown(fragment: [Interval], tune: [Interval], found: Alignment) -> Bool {
  found.score == true_score(fragment, tune)
    and starts_shown(fragment, tune, found.passage)
    and cell_at(fragment, tune, tip(found.passage)) == 0
}

// Finds the passage that earns the most.
pub fn align(fragment: [Interval], tune: [Interval]) -> Alignment {
  claim is_shown(fragment, tune, result)
  claim is_best_passage(fragment, tune, result) by { shown_is_best(fragment, tune, result) }

  best = peak(fragment, tune)
  var passage: List<Place> = [best.place]
  last_row = List.filled(tune.size + 1, 0)
  follow(fragment, tune, fragment.size, last_row, edit passage)
  Alignment { score: best.score, passage }
}

pub proof fn no_passage_beats_the_score(fragment: [Interval], tune: [Interval], places: [Place]) {
  require is_passage(fragment, tune, places)

  claim earned(fragment, tune, places) <= true_score(fragment, tune)

  earns_at_most_its_cell(fragment, tune, places)
  cell_is_at_most_the_score(fragment, tune, places[0].fragment, places[0].tune)
}

// If several passages earn the score, none starts before the one that's shown.
pub proof fn no_tied_passage_starts_earlier(
  fragment: [Interval],
  tune: [Interval],
  found: Alignment,
  other: [Place],
) {
  require is_shown(fragment, tune, found)
  require is_passage(fragment, tune, other), earned(fragment, tune, other) == found.score

  claim (found.passage[0].fragment, found.passage[0].tune) <= (other[0].fragment, other[0].tune)

  earns_at_most_its_cell(fragment, tune, other)
}
