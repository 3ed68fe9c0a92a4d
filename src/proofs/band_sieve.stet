// A step's bits are the rises of a table, `level`. band_slack.stet compares that with the real one.
part of band_sieve

// How many rows of its band are in the first i.
spec fn depth(band_height: Int, i: Int) -> Int {
  if i <= 0 { return 0 }
  1 + if band_height == 4 { (i - 1) % 4 } else { (i - 1) % 8 }
}

spec fn ends_band(band_height: Int, strip_count: Int, i: Int) -> Bool {
  i > 0 and (depth(band_height, i) == band_height or i == strip_size * strip_count)
}

spec fn has_height(strip: Strip, s: Int, band_height: Int, strip_count: Int) -> Bool {
  i = strip_size * (s + 1)
  if strip.height is some(height) {
    ends_band(band_height, strip_count, i) and height == depth(band_height, i)
  } else {
    not ends_band(band_height, strip_count, i)
  }
}

spec fn BandSieve.row_count(self) -> Int { strip_size * @strips.size }
spec fn BandSieve.is_edge(self, i: Int) -> Bool { ends_band(@band_height, @strips.size, i) }

// A cell as the row below sees it. At an edge, a passage can start afresh.
spec fn BandSieve.seen(self, i: Int, cell: Int) -> Int {
  if @is_edge(i) { max(cell, 0) } else { cell }
}

spec fn BandSieve.points(self, view: View, row: Int, lane: Int, n: Int) -> Int {
  if not (0 <= row < @row_count()) { return -1 }
  view.points(@strips[row / strip_size].classes[row % strip_size], lane, n)
}

spec fn signed(byte: Int) -> Int {
  if byte < 128 { byte } else { byte - 256 }
}

spec fn rise_in(rises: Rises, r: Int, lane: Int) -> Int {
  if not (0 <= r < strip_size) { return 0 }
  Smalls { one: rises[3 * r], two: rises[3 * r + 1], four: rises[3 * r + 2] }.value(lane)
}

spec fn BandSieve.rise(self, row: Int, lane: Int) -> Int {
  claim result >= 0

  if 0 <= row < @row_count() {
    rise_in(@strips[row / strip_size].rises, row % strip_size, lane)
  } else {
    0
  }
}

// A lane's last cell after i rows. A tune that's just starting has rises of 0.
spec fn BandSieve.last_cell(self, lane: Int, is_continuing: Bool, i: Int) -> Int {
  if i <= 0 { return 0 }
  above = @seen(i - 1, @last_cell(lane, is_continuing, i - 1))
  above - 1 + if is_continuing { @rise(i - 1, lane) } else { 0 }
}

// A lane's cell after i rows and n notes of the step that `sieve` is about to take.
spec fn level(sieve: BandSieve, view: View, lane: Int, i: Int, n: Int) -> Int {
  opaque

  decreases max(i, 0) + max(n, 0)

  if i <= 0 { return 0 }
  if n <= 0 {
    return sieve.last_cell(lane, is_set(view.continuing, lane), i)
  }

  paired = sieve.seen(i - 1, level(sieve, view, lane, i - 1, n - 1))
    + sieve.points(view, i - 1, lane, n - 1)
  above = sieve.seen(i - 1, level(sieve, view, lane, i - 1, n))
  max(paired, max(above, level(sieve, view, lane, i, n - 1)) - 1)
}

proof fn never_too_low(sieve: BandSieve, view: View, lane: Int, i: Int, n: Int) {
  require 0 <= i <= sieve.row_count()
  decreases i

  claim level(sieve, view, lane, i, n) >= -depth(sieve.band_height, i)

  if i > 0 { never_too_low(sieve, view, lane, i - 1, n) }
}

// The rise from `level`'s cell (i, n) to the one below it.
spec fn rise_down(sieve: BandSieve, view: View, lane: Int, i: Int, n: Int) -> Int {
  level(sieve, view, lane, i + 1, n) - sieve.seen(i, level(sieve, view, lane, i, n)) + 1
}

// The rise from that cell to the one on its right, as the row below sees them.
spec fn rise_across(sieve: BandSieve, view: View, lane: Int, i: Int, n: Int) -> Int {
  sieve.seen(i, level(sieve, view, lane, i, n + 1))
    - sieve.seen(i, level(sieve, view, lane, i, n))
    + 1
}

spec fn gain(points: Int, left: Int, above: Int) -> Int { max(points + 2, max(left, above)) }

spec fn is_cell(points: Int, left: Int, above: Int, down: Int, across: Int) -> Bool {
  if left <= 4 and above <= 4 {
    down == gain(points, left, above) - above and across == gain(points, left, above) - left
  }
}

spec fn points_in(rows: Rows, r: Int, lane: Int, n: Int) -> Int {
  match r {
    0 => rows.0.points(lane, n)
    1 => rows.1.points(lane, n)
    2 => rows.2.points(lane, n)
    else => rows.3.points(lane, n)
  }
}

// A strip's cells for note n follow from the rises above and to the left, if those are in range.
spec fn goes_down(
  rows: Rows,
  n: Int,
  lane: Int,
  top: Smalls,
  left: Rises,
  down: Rises,
  bottom: Smalls,
) -> Bool {
  opaque

  // Each cell's two rises differ as its neighbors' do.
  a = top.value(lane)
  b = a + rise_in(down, 0, lane) - rise_in(left, 0, lane)
  c = b + rise_in(down, 1, lane) - rise_in(left, 1, lane)
  d = c + rise_in(down, 2, lane) - rise_in(left, 2, lane)
  if a <= 4 and every r in 0..strip_size { rise_in(left, r, lane) <= 4 } {
    b <= 4
      and c <= 4
      and d <= 4
      and is_cell(points_in(rows, 0, lane, n), rise_in(left, 0, lane), a, rise_in(down, 0, lane), b)
      and is_cell(points_in(rows, 1, lane, n), rise_in(left, 1, lane), b, rise_in(down, 1, lane), c)
      and is_cell(points_in(rows, 2, lane, n), rise_in(left, 2, lane), c, rise_in(down, 2, lane), d)
      and is_cell(
        points_in(rows, 3, lane, n),
        rise_in(left, 3, lane),
        d,
        rise_in(down, 3, lane),
        bottom.value(lane),
      )
      and b >= 0
      and c >= 0
      and d >= 0
  }
}

proof fn four_cells_go_down(
  rows: Rows,
  n: Int,
  lane: Int,
  left: Rises,
  down: Rises,
  a: Smalls,
  b: Smalls,
  c: Smalls,
  d: Smalls,
  e: Smalls,
) {
  require is_cell(
    rows.0.points(lane, n),
    rise_in(left, 0, lane),
    a.value(lane),
    rise_in(down, 0, lane),
    b.value(lane),
  )
  require is_cell(
    rows.1.points(lane, n),
    rise_in(left, 1, lane),
    b.value(lane),
    rise_in(down, 1, lane),
    c.value(lane),
  )
  require is_cell(
    rows.2.points(lane, n),
    rise_in(left, 2, lane),
    c.value(lane),
    rise_in(down, 2, lane),
    d.value(lane),
  )
  require is_cell(
    rows.3.points(lane, n),
    rise_in(left, 3, lane),
    d.value(lane),
    rise_in(down, 3, lane),
    e.value(lane),
  )

  claim goes_down(rows, n, lane, a, left, down, e)
}

// What `follow_edge` does in one lane, if the score can't wrap.
spec fn is_edge_step(
  goal: Int,
  rise: Int,
  had: Int,
  had_passed: Bool,
  seen_rise: Int,
  score: Int,
  passed: Bool,
) -> Bool {
  (if had_passed { passed })
    and if rise <= 4 and -128 < signed(had) < highest_goal {
      signed(score) == signed(had) + rise - 1
        and seen_rise == max(signed(score), 0) - max(signed(had), 0) + 1
        and (passed or signed(score) < goal)
    }
}

spec fn has_followed(
  lane: Int,
  goal: Counter<7>,
  rise: Smalls,
  had: Counter<8>,
  had_passed: Bits,
  seen_rise: Smalls,
  score: Counter<8>,
  passed: Bits,
) -> Bool {
  is_edge_step(
    goal.value(lane),
    rise.value(lane),
    had.value(lane),
    is_set(had_passed, lane),
    seen_rise.value(lane),
    score.value(lane),
    is_set(passed, lane),
  )
}

// A lane's rises are in range, and its scores are its cells', since none has wrapped.
spec fn BandSieve.is_counting(self, lane: Int) -> Bool {
  opaque

  (every row in 0..@row_count() { @rise(row, lane) <= 4 }) and every s, strip in @strips {
    if strip.height is not none {
      signed(strip.score.value(lane)) == @last_cell(lane, true, strip_size * (s + 1)) < highest_goal
    }
  }
}

spec fn BandSieve.is_ready(self, view: View, lane: Int) -> Bool {
  not is_set(view.continuing, lane) or @is_counting(lane)
}

// Where a strip is: it's number s of the sieve, as that was before the step. `least` is the goal.
spec data Place { sieve: BandSieve, s: Int, least: Int }

spec fn is_same_strip(a: Strip, b: Strip) -> Bool {
  a.classes == b.classes and a.height == b.height
}

spec fn is_row(sieve: BandSieve, view: View, lane: Int, i: Int, edge: [Smalls]) -> Bool {
  opaque

  every n, rise in edge {
    rise.value(lane) == rise_across(sieve, view, lane, i, n) <= 4
  }
}

spec fn is_column(sieve: BandSieve, view: View, lane: Int, s: Int, n: Int, rises: Rises) -> Bool {
  every r in 0..strip_size {
    rise_in(rises, r, lane) == rise_down(sieve, view, lane, strip_size * s + r, n) <= 4
  }
}

// Strip s has done its first n notes.
spec fn is_midway(
  sieve: BandSieve,
  view: View,
  lane: Int,
  s: Int,
  n: Int,
  edge: [Smalls],
  rises: Rises,
) -> Bool {
  opaque

  is_column(sieve, view, lane, s, n, rises)
    and (every m in 0..min(n, edge.size) {
      edge[m].value(lane) == rise_across(sieve, view, lane, strip_size * (s + 1), m) <= 4
    })
    and every m in max(n, 0)..edge.size {
      edge[m].value(lane) == rise_across(sieve, view, lane, strip_size * s, m) <= 4
    }
}

// This is the score under strip s after n notes, and it has stayed below the goal.
spec fn has_score(
  sieve: BandSieve,
  view: View,
  lane: Int,
  s: Int,
  least: Int,
  n: Int,
  score: Counter<8>,
) -> Bool {
  signed(score.value(lane)) == level(sieve, view, lane, strip_size * (s + 1), n) < highest_goal
    and every m in 1..n + 1 { level(sieve, view, lane, strip_size * (s + 1), m) < least }
}

spec fn has_stepped(
  sieve: BandSieve,
  view: View,
  lane: Int,
  s: Int,
  least: Int,
  strip: Strip,
) -> Bool {
  opaque

  is_column(sieve, view, lane, s, piece_size, strip.rises)
    and if strip.height is not none {
      has_score(sieve, view, lane, s, least, piece_size, strip.score)
    }
}

proof fn strip_starts(
  sieve: BandSieve,
  view: View,
  lane: Int,
  s: Int,
  edge: [Smalls],
  rises: Rises,
) {
  require 0 <= s < sieve.strips.size,
    sieve.is_ready(view, lane),
    is_row(sieve, view, lane, strip_size * s, edge)
  require every r in 0..strip_size {
    rise_in(rises, r, lane)
      == if is_set(view.continuing, lane) { rise_in(sieve.strips[s].rises, r, lane) } else { 0 }
  }

  claim is_midway(sieve, view, lane, s, 0, edge, rises)
}

proof fn new_tune_starts_low(sieve: BandSieve, lane: Int, i: Int) {
  require 0 <= i <= sieve.row_count()

  claim sieve.last_cell(lane, false, i) == -depth(sieve.band_height, i)

  if i > 0 { new_tune_starts_low(sieve, lane, i - 1) }
}

proof fn score_starts(
  sieve: BandSieve,
  view: View,
  lane: Int,
  s: Int,
  least: Int,
  score: Counter<8>,
) {
  require 0 <= s < sieve.strips.size, sieve.is_ready(view, lane), sieve.strips[s].height is not none
  require score.value(lane)
    == if is_set(view.continuing, lane) {
      sieve.strips[s].score.value(lane)
    } else {
      256 - depth(sieve.band_height, strip_size * (s + 1))
    }

  claim has_score(sieve, view, lane, s, least, 0, score)

  new_tune_starts_low(sieve, lane, strip_size * (s + 1))
}

// `level`'s rises follow the rule that `Cell.new` does.
proof fn level_has_cells(sieve: BandSieve, view: View, lane: Int, i: Int, n: Int) {
  require i >= 0, n >= 0

  spec left = rise_down(sieve, view, lane, i, n)
  spec above = rise_across(sieve, view, lane, i, n)
  spec most = gain(sieve.points(view, i, lane, n), left, above)
  claim rise_down(sieve, view, lane, i, n + 1) == most - above
  claim level(sieve, view, lane, i + 1, n + 1) - level(sieve, view, lane, i + 1, n) + 1
    == most - left
}

proof fn column_is_right(
  sieve: BandSieve,
  view: View,
  lane: Int,
  s: Int,
  n: Int,
  top: [Smalls],
  left: Rises,
  down: Rises,
  rows: Rows,
  bottom: Smalls,
) {
  require s >= 0, 0 <= n < top.size, is_midway(sieve, view, lane, s, n, top, left)
  require every r in 0..strip_size {
    points_in(rows, r, lane, n) == sieve.points(view, strip_size * s + r, lane, n)
  }

  require goes_down(rows, n, lane, top[n], left, down, bottom)

  spec last = strip_size * (s + 1)
  claim is_column(sieve, view, lane, s, n + 1, down)
  claim bottom.value(lane)
    == level(sieve, view, lane, last, n + 1) - level(sieve, view, lane, last, n) + 1
    <= 4

  i = strip_size * s
  unfold goes_down(rows, n, lane, top[n], left, down, bottom)
  unfold is_midway(sieve, view, lane, s, n, top, left)
  prove not sieve.is_edge(i + 1) and not sieve.is_edge(i + 2) and not sieve.is_edge(i + 3)
  level_has_cells(sieve, view, lane, i, n)
  level_has_cells(sieve, view, lane, i + 1, n)
  level_has_cells(sieve, view, lane, i + 2, n)
  level_has_cells(sieve, view, lane, i + 3, n)
  prove rise_in(down, 0, lane) == rise_down(sieve, view, lane, i, n + 1) <= 4
  prove rise_in(down, 1, lane) == rise_down(sieve, view, lane, i + 1, n + 1) <= 4
  prove rise_in(down, 2, lane) == rise_down(sieve, view, lane, i + 2, n + 1) <= 4
  prove rise_in(down, 3, lane) == rise_down(sieve, view, lane, i + 3, n + 1) <= 4
}

proof fn moves_on(
  sieve: BandSieve,
  view: View,
  lane: Int,
  s: Int,
  n: Int,
  top: [Smalls],
  left: Rises,
  edge: [Smalls],
  rises: Rises,
) {
  require 0 <= n < top.size, is_midway(sieve, view, lane, s, n, top, left)
  require edge.size == top.size, every m in 0..edge.size { m == n or edge[m] == top[m] }
  require is_column(sieve, view, lane, s, n + 1, rises)
  require edge[n].value(lane) == rise_across(sieve, view, lane, strip_size * (s + 1), n) <= 4

  claim is_midway(sieve, view, lane, s, n + 1, edge, rises)
}

proof fn strip_ends(
  sieve: BandSieve,
  view: View,
  lane: Int,
  s: Int,
  least: Int,
  edge: [Smalls],
  strip: Strip,
) {
  require edge.size == piece_size, is_midway(sieve, view, lane, s, piece_size, edge, strip.rises)
  require if strip.height is not none {
    has_score(sieve, view, lane, s, least, piece_size, strip.score)
  }

  claim is_row(sieve, view, lane, strip_size * (s + 1), edge)
  claim has_stepped(sieve, view, lane, s, least, strip)
}

pub spec fn is_step(
  before: BandSieve,
  view: View,
  bar: Int,
  after: BandSieve,
  passed: Bits,
) -> Bool {
  least = min(bar - before.slack(), highest_goal)
  after.band_height == before.band_height
    and after.highest_bar == max(before.highest_bar, bar)
    and after.strips.size == before.strips.size
    and (every s, strip in after.strips { is_same_strip(strip, before.strips[s]) })
    and every lane in 0..lane_count {
      if before.is_ready(view, lane) and not is_set(passed, lane) {
        every s, strip in after.strips { has_stepped(before, view, lane, s, least, strip) }
      }
    }
}

// Row i is the fragment's interval i + 1, and only the last interval may have no row.
spec fn BandSieve.has_rows_for(self, fragment: [Interval]) -> Bool {
  @row_count() >= fragment.size - 2 and every row in 0..min(@row_count(), fragment.size - 1) {
    @strips[row / strip_size].classes[row % strip_size] == belt.class_of(fragment[row + 1])
  }
}

// The sieve was made for this fragment, and hasn't been given a higher bar.
pub spec fn BandSieve.suits(self, fragment: [Interval], bar: Int) -> Bool {
  @has_rows_for(fragment) and bar > @slack() and bar >= @highest_bar
}
