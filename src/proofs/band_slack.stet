// Why the band sieve never stops a tune that reaches the bar.
//
// Half of the slack pays for moving a passage's start to an edge, and half for moving its end. The
// sieve's row i is the forward table's row i + 1.
part of band_sieve

spec fn BandSieve.half_slack(self) -> Int {
  claim 2 * result == @slack()

  if @band_height == 4 { 2 } else { 5 }
}

// The sieve's cell is close to the real one, unless that passage has only just started.
spec fn BandSieve.keeps_up(self, i: Int, cell: Int, real: Int) -> Bool {
  cell >= real - @half_slack() or real <= 2 * (depth(@band_height, i) - @half_slack() - 1)
}

// A lane has seen the tune's first `count` notes, and no passage there comes close at an edge.
pub spec fn BandSieve.has_cleared(
  self,
  lane: Int,
  fragment: [Interval],
  tune: [Interval],
  count: Int,
) -> Bool {
  opaque

  @is_counting(lane)
    and @highest_bar > @slack()
    and (every i in 0..@row_count() + 1 {
      @keeps_up(i, @last_cell(lane, true, i), ending(fragment, tune, i + 1, count - 1))
    })
    and every i in 0..@row_count() + 1 {
      every j in 0..count {
        if @is_edge(i) {
          ending(fragment, tune, i + 1, j) < @highest_bar - @half_slack()
        }
      }
    }
}

proof fn level_keeps_up(
  sieve: BandSieve,
  view: View,
  lane: Int,
  fragment: [Interval],
  tune: [Interval],
  start: Int,
  i: Int,
  n: Int,
) {
  require sieve.has_rows_for(fragment), view.shows(lane, fragment, tune, start)
  require start == 0 or sieve.has_cleared(lane, fragment, tune, start)
  require 0 <= i <= sieve.row_count(), 0 <= n <= piece_size
  decreases i + n

  claim sieve.keeps_up(
    i,
    level(sieve, view, lane, i, n),
    ending(fragment, tune, i + 1, start + n - 1),
  )

  never_too_low(sieve, view, lane, i, n)
  if i > 0 and n > 0 {
    level_keeps_up(sieve, view, lane, fragment, tune, start, i - 1, n - 1)
    level_keeps_up(sieve, view, lane, fragment, tune, start, i - 1, n)
    level_keeps_up(sieve, view, lane, fragment, tune, start, i, n - 1)
  }
}

proof fn last_cells_after_step(
  before: BandSieve,
  view: View,
  bar: Int,
  after: BandSieve,
  passed: Bits,
  lane: Int,
  i: Int,
) {
  require is_step(before, view, bar, after, passed), 0 <= lane < lane_count
  require before.is_ready(view, lane), not is_set(passed, lane), 0 <= i <= after.row_count()

  claim after.last_cell(lane, true, i) == level(before, view, lane, i, piece_size)
  claim i == 0 or after.rise(i - 1, lane) <= 4

  if i > 0 {
    last_cells_after_step(before, view, bar, after, passed, lane, i - 1)
    (s, least) = ((i - 1) / strip_size, min(bar - before.slack(), highest_goal))
    prove has_stepped(before, view, lane, s, least, after.strips[s])
  }
}

// If a step doesn't pass a lane, then it has cleared 16 more of that lane's notes.
pub proof fn step_clears_a_piece(
  before: BandSieve,
  view: View,
  after: BandSieve,
  passed: Bits,
  lane: Int,
  fragment: [Interval],
  tune: [Interval],
  start: Int,
  bar: Int,
) {
  require is_step(before, view, bar, after, passed),
    0 <= lane < lane_count,
    not is_set(passed, lane)
  require before.suits(fragment, bar), view.shows(lane, fragment, tune, start)
  require start == 0 or before.has_cleared(lane, fragment, tune, start)

  claim after.has_cleared(lane, fragment, tune, start + piece_size)

  least = min(bar - before.slack(), highest_goal)

  prove every row in 0..after.row_count() { after.rise(row, lane) <= 4 }

  prove every i in 0..after.row_count() + 1 {
    after.last_cell(lane, true, i) == level(before, view, lane, i, piece_size)
      and after.keeps_up(
        i,
        after.last_cell(lane, true, i),
        ending(fragment, tune, i + 1, start + piece_size - 1),
      )
  } by {
    last_cells_after_step(before, view, bar, after, passed, lane, i)
    level_keeps_up(before, view, lane, fragment, tune, start, i, piece_size)
  }

  prove every i in 0..after.row_count() + 1 {
    every j in start..start + piece_size {
      if after.is_edge(i) { ending(fragment, tune, i + 1, j) < bar - after.half_slack() }
    }
  } by {
    s = i / strip_size - 1
    prove has_score(before, view, lane, s, least, piece_size, after.strips[s].score)
    level_keeps_up(before, view, lane, fragment, tune, start, i, j - start + 1)
  }
}

// No real cell along an edge, or the top, is above `most`.
spec fn edges_are_at_most(
  sieve: BandSieve,
  fragment: [Interval],
  tune: [Interval],
  most: Int,
) -> Bool {
  every i in 0..sieve.row_count() + 1 {
    every j in 0..tune.size + 1 {
      if i == 0 or sieve.is_edge(i) { ending(fragment, tune, i + 1, j) <= most }
    }
  }
}

// A passage can go on to the edge below, for a point a row.
proof fn limit_from_below(
  sieve: BandSieve,
  fragment: [Interval],
  tune: [Interval],
  most: Int,
  i: Int,
  j: Int,
) {
  require edges_are_at_most(sieve, fragment, tune, most),
    0 < i <= sieve.row_count(),
    0 < j <= tune.size
  decreases sieve.row_count() - i

  claim ending(fragment, tune, i + 1, j) <= most + sieve.band_height - depth(sieve.band_height, i)

  if not sieve.is_edge(i) { limit_from_below(sieve, fragment, tune, most, i + 1, j) }
}

// It has earned at most 2 points a row since the edge above.
proof fn limit_from_above(
  sieve: BandSieve,
  fragment: [Interval],
  tune: [Interval],
  most: Int,
  i: Int,
  j: Int,
) {
  require edges_are_at_most(sieve, fragment, tune, most),
    0 < i <= sieve.row_count(),
    0 <= j <= tune.size

  claim ending(fragment, tune, i + 1, j) <= most + 2 * depth(sieve.band_height, i)
}

// A tune that's been cleared to its end scores less than the bar.
pub proof fn cleared_tune_misses_the_bar(
  sieve: BandSieve,
  lane: Int,
  fragment: [Interval],
  tune: [Interval],
  count: Int,
  bar: Int,
) {
  require sieve.suits(fragment, bar),
    sieve.has_cleared(lane, fragment, tune, count),
    count > tune.size

  claim alignment.true_score(fragment, tune) < bar

  (most, last) = (bar - sieve.half_slack() - 1, sieve.row_count())
  prove every i in 0..fragment.size + 1 {
    every j in 0..tune.size + 1 { ending(fragment, tune, i, j) <= bar - 1 }
  } by {
    if i > last + 1 {
      // Each row that the sieve leaves out adds at most 2.
      forward.later_rows_gain_two(fragment, tune, last + 1, most, i, j)
    } else if i > 1 and j > 0 {
      // A cell inside a band is limited by both of its edges, and the lower limit is enough.
      limit_from_above(sieve, fragment, tune, most, i - 1, j)
      limit_from_below(sieve, fragment, tune, most, i - 1, j)
    }
  }

  forward.endings_limit_the_score(fragment, tune, bar - 1)
}
