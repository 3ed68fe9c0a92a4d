// Why the close sieve never stops a tune that reaches the bar.
//
// A step's bits are the rises of a table, `matched`. Each of its cells puts a limit on the same
// cell of the forward table, so few marks mean that no passage has earned much.
part of close_sieve

// A passage that earns this much leaves at least a quarter of its weight in matches.
spec fn weight(points: Int) -> Int { 2 * points + points.floor_mod(2) }

// The sieve was made for this fragment, and for this bar or a lower one.
pub spec fn CloseSieve.suits(self, fragment: [Interval], bar: Int) -> Bool {
  size = @classes.size
  size <= fragment.size
    and (every i in 0..size { @classes[i] == belt.class_of(fragment[i]) })
    and 4 * @goal + size <= weight(bar - 2 * (fragment.size - size))
}

// How far a lane's last column rises over its first i rows.
spec fn height(rises: [Bits], lane: Int, i: Int) -> Int {
  claim result >= 0

  if i <= 0 or i > rises.size {
    0
  } else {
    height(rises, lane, i - 1) + Int(is_set(rises[i - 1], lane))
  }
}

// A lane's cell after i rows and n notes of the step that `sieve` is about to take.
spec fn matched(sieve: CloseSieve, view: View, lane: Int, i: Int, n: Int) -> Int {
  decreases max(i, 0) + max(n, 0)

  if n <= 0 {
    return if is_set(view.continuing, lane) { height(sieve.rises, lane, i) } else { 0 }
  }

  if i <= 0 or i > sieve.classes.size { return (n + 3) / 4 }
  paired = matched(sieve, view, lane, i - 1, n - 1)
    + Int(view.points(sieve.classes[i - 1], lane, n - 1) == 2)
  max(paired, max(matched(sieve, view, lane, i - 1, n), matched(sieve, view, lane, i, n - 1)))
}

spec fn is_down(sieve: CloseSieve, view: View, i: Int, n: Int, rise: Bits) -> Bool {
  every lane in 0..lane_count {
    Int(is_set(rise, lane))
      == matched(sieve, view, lane, i + 1, n) - matched(sieve, view, lane, i, n)
  }
}

spec fn is_across(sieve: CloseSieve, view: View, i: Int, n: Int, rise: Bits) -> Bool {
  every lane in 0..lane_count {
    Int(is_set(rise, lane))
      == matched(sieve, view, lane, i, n + 1) - matched(sieve, view, lane, i, n)
  }
}

spec fn is_cell(same: Bits, left: Bits, above: Bits, down: Bits, across: Bits) -> Bool {
  every lane in 0..lane_count {
    is_set(down, lane) == ((is_set(same, lane) or is_set(left, lane)) and not is_set(above, lane))
      and is_set(across, lane)
        == ((is_set(same, lane) or is_set(above, lane)) and not is_set(left, lane))
  }
}

proof fn cell_is_right(
  sieve: CloseSieve,
  view: View,
  i: Int,
  n: Int,
  same: Bits,
  left: Bits,
  above: Bits,
  down: Bits,
  across: Bits,
) {
  require 0 <= i < sieve.classes.size, n >= 0
  require every lane in 0..lane_count {
    is_set(same, lane) == (view.points(sieve.classes[i], lane, n) == 2)
  }

  require is_down(sieve, view, i, n, left), is_across(sieve, view, i, n, above)
  require is_cell(same, left, above, down, across)

  claim is_down(sieve, view, i, n + 1, down) and is_across(sieve, view, i + 1, n, across)
}

proof fn rows_never_fall(sieve: CloseSieve, view: View, lane: Int, first: Int, i: Int, n: Int) {
  require 0 <= first <= i <= sieve.classes.size, n > 0
  decreases i

  claim matched(sieve, view, lane, first, n) <= matched(sieve, view, lane, i, n)

  if i > first { rows_never_fall(sieve, view, lane, first, i - 1, n) }
}

proof fn top_row_is_lowest(sieve: CloseSieve, view: View, lane: Int, i: Int, n: Int) {
  require 0 <= i <= sieve.classes.size, n > 0

  claim matched(sieve, view, lane, i, n) >= (n + 3) / 4
}

spec fn rises_in(a: Bits, b: Bits, c: Bits, d: Bits, lane: Int) -> Int {
  Int(is_set(a, lane)) + Int(is_set(b, lane)) + Int(is_set(c, lane)) + Int(is_set(d, lane))
}

// A lane's marks haven't reached the goal, so they haven't wrapped.
spec fn CloseSieve.is_counting(self, lane: Int) -> Bool {
  @marks.value(lane) == height(@rises, lane, @rises.size) < @goal
}

spec fn CloseSieve.is_ready(self, view: View, lane: Int) -> Bool {
  not is_set(view.continuing, lane) or @is_counting(lane)
}

// These are the marks after some fours of notes, and they've stayed below the goal.
spec fn has_marks(sieve: CloseSieve, view: View, lane: Int, fours: Int, marks: Int) -> Bool {
  size = sieve.classes.size
  marks == matched(sieve, view, lane, size, 4 * fours) - fours < sieve.goal
    and every four in 0..fours {
      matched(sieve, view, lane, size, 4 * four + 4) - four - 1 < sieve.goal
    }
}

pub spec fn is_step(before: CloseSieve, view: View, after: CloseSieve, passed: Bits) -> Bool {
  after.classes == before.classes
    and after.goal == before.goal
    and (every i in 0..after.rises.size { is_down(before, view, i, piece_size, after.rises[i]) })
    and every lane in 0..lane_count {
      if before.is_ready(view, lane) and not is_set(passed, lane) {
        has_marks(before, view, lane, 4, after.marks.value(lane))
      }
    }
}

// A lane has seen the tune's first `count` notes, and found that no passage there comes close.
pub spec fn CloseSieve.has_cleared(
  self,
  lane: Int,
  fragment: [Interval],
  tune: [Interval],
  count: Int,
) -> Bool {
  opaque

  size = @classes.size
  @is_counting(lane)
    and (every i in 0..size + 1 {
      weight(ending(fragment, tune, i, count - 1)) <= 4 * height(@rises, lane, i) + i
    })
    and every i in 0..size + 1 {
      every j in 0..count { weight(ending(fragment, tune, i, j)) < 4 * @goal + size }
    }
}

proof fn matches_limit_endings(
  sieve: CloseSieve,
  view: View,
  lane: Int,
  fragment: [Interval],
  tune: [Interval],
  start: Int,
  bar: Int,
  i: Int,
  n: Int,
) {
  require sieve.suits(fragment, bar), view.shows(lane, fragment, tune, start)
  require start == 0 or sieve.has_cleared(lane, fragment, tune, start)
  require 0 <= i <= sieve.classes.size, 0 <= n <= piece_size
  decreases i + n

  claim weight(ending(fragment, tune, i, start + n - 1))
    <= 4 * matched(sieve, view, lane, i, n) + i - n

  if i > 0 and n > 0 {
    matches_limit_endings(sieve, view, lane, fragment, tune, start, bar, i - 1, n - 1)
    matches_limit_endings(sieve, view, lane, fragment, tune, start, bar, i - 1, n)
    matches_limit_endings(sieve, view, lane, fragment, tune, start, bar, i, n - 1)
  }
}

proof fn heights_after_step(
  before: CloseSieve,
  view: View,
  after: CloseSieve,
  passed: Bits,
  lane: Int,
  i: Int,
) {
  require is_step(before, view, after, passed), 0 <= lane < lane_count, 0 <= i <= after.rises.size

  claim height(after.rises, lane, i) == matched(before, view, lane, i, piece_size) - 4

  if i > 0 { heights_after_step(before, view, after, passed, lane, i - 1) }
}

proof fn columns_never_fall(sieve: CloseSieve, view: View, lane: Int, i: Int, first: Int, n: Int) {
  require 0 <= i <= sieve.classes.size, 0 < first <= n
  decreases n

  claim matched(sieve, view, lane, i, first) <= matched(sieve, view, lane, i, n)

  if n > first { columns_never_fall(sieve, view, lane, i, first, n - 1) }
}

// If a step doesn't pass a lane, then it has cleared 16 more of that lane's notes.
pub proof fn step_clears_a_piece(
  before: CloseSieve,
  view: View,
  after: CloseSieve,
  passed: Bits,
  lane: Int,
  fragment: [Interval],
  tune: [Interval],
  start: Int,
  bar: Int,
) {
  require is_step(before, view, after, passed), 0 <= lane < lane_count, not is_set(passed, lane)
  require before.suits(fragment, bar), view.shows(lane, fragment, tune, start)
  require start == 0 or before.has_cleared(lane, fragment, tune, start)

  claim after.has_cleared(lane, fragment, tune, start + piece_size)

  size = before.classes.size
  heights_after_step(before, view, after, passed, lane, size)
  prove every i in 0..size + 1 {
    weight(ending(fragment, tune, i, start + piece_size - 1))
      <= 4 * height(after.rises, lane, i) + i
  } by {
    heights_after_step(before, view, after, passed, lane, i)
    matches_limit_endings(before, view, lane, fragment, tune, start, bar, i, piece_size)
  }

  prove every i in 0..size + 1 {
    every j in start..start + piece_size {
      weight(ending(fragment, tune, i, j)) < 4 * before.goal + size
    }
  } by {
    (n, four) = (j - start + 1, (j - start) / 4)
    matches_limit_endings(before, view, lane, fragment, tune, start, bar, i, n)
    rows_never_fall(before, view, lane, i, size, n)
    columns_never_fall(before, view, lane, size, n, 4 * four + 4)
  }
}

// A tune that's been cleared to its end scores less than the bar.
pub proof fn cleared_tune_misses_the_bar(
  sieve: CloseSieve,
  lane: Int,
  fragment: [Interval],
  tune: [Interval],
  count: Int,
  bar: Int,
) {
  require sieve.suits(fragment, bar),
    sieve.has_cleared(lane, fragment, tune, count),
    count > tune.size

  claim alignment.true_score(fragment, tune) < bar

  size = sieve.classes.size
  most = bar - 1 - 2 * (fragment.size - size)

  prove every i in 0..fragment.size + 1 {
    every j in 0..tune.size + 1 { ending(fragment, tune, i, j) <= bar - 1 }
  } by {
    if i > size {
      forward.later_rows_gain_two(fragment, tune, size, most, i, j)
    }
  }

  forward.endings_limit_the_score(fragment, tune, bar - 1)
}
