// Rules out tunes that can't reach a score, by Smith-Waterman alignment on bits.
//
// Neighboring cells of the table differ by -1 to 3, so only their differences are kept, as *rises*
// that are one more than that. A cell then takes 12 operations for 512 tunes.
//
// Rises can't tell when a score falls below 0 or reaches the bar. So the scores themselves are only
// counted along a few rows, at the edges of *bands*, and passages have to start and end there. The
// best score found is at most `slack` short of the real one.
part proofs/band_sieve, proofs/band_slack

import cpu/simd512
import ./alignment
import ./belt { Bits, Class, Likeness, View, is_set, lane_count, no_bits, word_count }
import ./forward { ending }
import ./melody { Interval }
import ./sliced { Counter, Small, Smalls }
import ./tile { piece_size }

// The sums below, and the slack, are worked out for these points.
claim alignment.same_points == 2 and alignment.near_points == 0
claim alignment.different_points == -1 and alignment.gap_points == -1

// A band is made of strips, whose rows stay in registers.
const strip_size = 4

// An end of a passage can be moved to an edge by dropping pairs, for 2 points a row, or by adding
// gaps, for 1. The cheaper way costs at most two thirds of the band's height.
fn slack_for(height: Int) -> Int { 2 * (2 * height / 3) }

// A score has a sign and seven bits. It passes this before it can wrap, since it gains at most 3.
const highest_goal = 125

// A row takes 320 bytes, and with more than this they would crowd the cache.
pub const most_rows = 2048

// Three bits for each row of a strip. An array of Smalls wouldn't be kept in registers.
type Rises = [Bits; 3 * strip_size]

// Each row has its interval's class, and its last cell's rise from the cell above. If the strip
// ends a band, `height` is the band's, and `score` is its last cell, which is at least `-height`.
data Strip { classes: [Class; strip_size], rises: Rises, height: Int?, score: Counter<8> }

pub type BandSieve {
  strips: List<Strip>,
  band_height: Int,
  edge: List<Smalls> where it.size <= piece_size,  // This is scratch, for the row between strips.
  highest_bar: ProofOnly<Int> = proof_only(0),
}
  claim @band_height is 4 | 8 and @edge.size == piece_size
  claim every s, strip in @strips { has_height(strip, s, @band_height, @strips.size) }

fn BandSieve.slack(self) -> Int { slack_for(@band_height) }

// Returns none if so many tunes would get through that it's quicker to score them all.
pub fn BandSieve.of(fragment: [Interval], bar: Int) -> BandSieve? {
  claim if result is some(sieve) { sieve.suits(fragment, bar) }

  if not (8 < bar <= 3 * highest_goal / 2) or fragment.size > most_rows { return none }

  // High scores are further apart, so more slack lets few more of them through.
  BandSieve.new(fragment, if bar < 50 { 1 } else { 2 })
}

fn BandSieve.new(fragment: [Interval], strips_in_band: Int) -> BandSieve {
  require strips_in_band is 1 | 2
  claim result.band_height == strips_in_band * strip_size and result.highest_bar == 0
  claim result.has_rows_for(fragment)

  // The first and last intervals may be outside the bands, as each is one pair from an edge.
  count = max(fragment.size - 2, 0).ceil_div(strip_size)
  band_height = strips_in_band * strip_size
  strips = List.filled_by(count, s => Strip.new(fragment, s, band_height, count))

  BandSieve { strips, band_height, edge: List.filled(piece_size, Smalls {}) }
}

// Returns strip s of `count`.
fn Strip.new(fragment: [Interval], s: Int, band_height: Int, count: Int) -> Strip {
  require 0 <= s < count, band_height is 4 | 8
  claim has_height(result, s, band_height, count)
  claim every row in 0..min(strip_size, fragment.size - 1 - strip_size * s) {
    result.classes[row] == belt.class_of(fragment[strip_size * s + row + 1])
  }

  var classes = [Class(belt.class_count / 2); strip_size]  // Spare rows get the rarest class.
  for row, interval in fragment[1..].chunk_up_to(s, strip_size) {
    classes[row] = belt.class_of(interval)
  }

  rows = s * strip_size % band_height + strip_size
  height = if rows == band_height or s == count - 1 { some(rows) } else { none }
  Strip { classes, rises: [no_bits; 3 * strip_size], height, score: Counter<8>.filled(0) }
}

// A cell's rises from the cell above it and from the cell to its left.
data Cell { down: Small, across: Small }

// `left` and `above` are those cells' rises from the one diagonally before. With `gain` as the most
// of those two and of the pair's points plus 2, `down` is `gain - above` and `across` is
// `gain - left`.
//
// A search by computer found these twelve gates, whose middle values have no simple meaning. Each
// has three inputs, which makes it one instruction with AVX-512.
inline fn Cell.new(same: u64, near: u64, left: Small, above: Small) -> Cell {
  claim every bit in 0..64 {
    is_cell(
      if has_bit(same, bit) { 2 } else if has_bit(near, bit) { 0 } else { -1 },
      left.value(bit),
      above.value(bit),
      result.down.value(bit),
      result.across.value(bit),
    )
  }

  four = same | left.four | above.four
  p = choose(above.two, above.one & ~four, four)
  q = choose(above.two, p, ~(near | p))
  r = choose(q, ~p, left.one)
  s = choose(four, ~(r | left.two), r & left.two)
  across_one = ~s & (left.one ^ q)
  down_one = across_one ^ above.one ^ left.one
  t = choose(s, above.one & down_one, above.one | down_one)
  Cell {
    down: Small { one: down_one, two: is_sum(four, t, above.two), four: p & ~(above.four ^ t) },
    across: Small { one: across_one, two: is_sum(four, r, left.two), four: s & four & ~left.four },
  }
}

inline fn choose(lanes: u64, if_set: u64, otherwise: u64) -> u64 {
  (lanes & if_set) | (~lanes & otherwise)
}

inline fn is_sum(total: u64, a: u64, b: u64) -> u64 { choose(a, total & ~b, ~(total ^ b)) }

// Returns what a rise along an edge becomes when scores below 0 count as 0.
inline fn floored(rise: Small, was_negative: u64, score: Counter<8>, k: Int) -> Small {
  require 0 <= k < word_count
  claim every bit in 0..64 {
    now = signed(score.in_word(k, bit))
    was = now - (rise.value(bit) - 1)
    if rise.value(bit) <= 4 and has_bit(was_negative, bit) == (was < 0) {
      result.value(bit) == max(now, 0) - max(was, 0) + 1
    }
  }

  (one, two, is_negative) = (score.bits[0][k], score.bits[1][k], score.bits[7][k])

  // A score that has just stopped being negative is 0, 1 or 2.
  Small {
    one: is_negative | choose(was_negative, ~one, rise.one),
    two: choose(was_negative, ~is_negative & (one | two), rise.two),
    four: ~was_negative & rise.four,
  }
}

// Moves the scores along a band's edge by one note, and adds the lanes that reach the goal to
// `passed`. `across` becomes the rise that the next band sees.
inline fn follow_edge(
  goal: Counter<7>,
  edit across: Smalls,
  edit score: Counter<8>,
  edit passed: Bits,
) {
  claim every lane in 0..lane_count {
    has_followed(lane, goal, old across, old score, old passed, across, score, passed)
  }

  for k in 0..word_count {
    invariant every later in k..word_count {
      passed[later] == (old passed)[later]
        and across.get(later) == (old across).get(later)
        and every b in 0..8 { score.bits[b][later] == (old score).bits[b][later] }
    }

    invariant every lane in 0..64 * k {
      has_followed(lane, goal, old across, old score, old passed, across, score, passed)
    }

    spec (rise, had, had_passed) = (across.get(k), score, passed[k])
    was_negative = score.bits[7][k]
    score.add_less_one(k, across.get(k))
    passed[k] |= score.reaches(k, goal) & ~score.bits[7][k]
    across.set(k, floored(across.get(k), was_negative, score, k))
    prove every bit in 0..64 {
      is_edge_step(
        goal.in_word(k, bit),
        rise.value(bit),
        had.in_word(k, bit),
        has_bit(had_passed, bit),
        across.get(k).value(bit),
        score.in_word(k, bit),
        has_bit(passed[k], bit),
      )
    } by {
      prove has_bit(was_negative, bit) == (had.in_word(k, bit) >= 128)
      prove has_bit(score.bits[7][k], bit) == (score.in_word(k, bit) >= 128)
    }

    prove every lane in 64 * k..64 * (k + 1) {
      has_followed(lane, goal, old across, old score, old passed, across, score, passed)
    } by {
      prove lane / 64 == k
      prove (old score).value(lane) == had.in_word(k, lane % 64)
    }
  }
}

// Returns some lanes. A tune that scores `bar` or more is among them in at least one of its steps,
// as `step_clears_a_piece` and `cleared_tune_misses_the_bar` show.
pub simd fn BandSieve.step(edit self, view: View, bar: Int) -> Bits {
  require bar > @slack()
  claim is_step(old self, view, bar, self, result)

  simd512.enable()
  spec before = self
  @highest_bar = proof_only(max(@highest_bar, bar))
  least = min(bar - @slack(), highest_goal)
  goal = Counter<7>.filled(least)
  var passed = no_bits

  edit edge = @edge[..]
  edge.fill(Smalls { one: belt.all_bits })  // The top row's cells are all 0.
  for s, edit strip in @strips {
    invariant every lane in 0..lane_count {
      if before.is_ready(view, lane) and not is_set(passed, lane) {
        is_row(before, view, lane, strip_size * s, edge)
          and every done in 0..s { has_stepped(before, view, lane, done, least, @strips[done]) }
      }
    }

    strip.step(view, goal, edit edge, edit passed, proof_only(Place { sieve: before, s, least }))
  }

  passed
}

// Takes a strip along the piece. `edge` has the rises along the row above it, and then its own
// last.
inline fn Strip.step(
  edit self,
  view: View,
  goal: Counter<7>,
  edit edge: [Smalls],
  edit passed: Bits,
  place: ProofOnly<Place>,
) {
  spec sieve = place.sieve
  spec s = place.s
  spec least = place.least
  proved require 0 <= s < sieve.strips.size and self == sieve.strips[s] and edge.size == piece_size
  proved require 0 < least <= highest_goal
    and every lane in 0..lane_count { goal.value(lane) == least }
  proved require every lane in 0..lane_count {
    if sieve.is_ready(view, lane) and not is_set(passed, lane) {
      is_row(sieve, view, lane, strip_size * s, edge)
    }
  }

  claim is_same_strip(self, old self)
  claim every lane in 0..lane_count {
    if is_set(old passed, lane) { is_set(passed, lane) }
  }

  claim every lane in 0..lane_count {
    if sieve.is_ready(view, lane) and not is_set(passed, lane) {
      is_row(sieve, view, lane, strip_size * (s + 1), edge)
        and has_stepped(sieve, view, lane, s, least, self)
    }
  }

  continuing = copy view.continuing
  var rises = only(@rises, continuing)
  prove every lane in 0..lane_count {
    if sieve.is_ready(view, lane) and not is_set(passed, lane) {
      is_midway(sieve, view, lane, s, 0, edge, rises)
    }
  } by {
    strip_starts(sieve, view, lane, s, edge, rises)
  }

  rows = @rows(view)
  prove every lane in 0..lane_count {
    every n in 0..piece_size {
      every r in 0..strip_size {
        points_in(rows, r, lane, n) == sieve.points(view, strip_size * s + r, lane, n)
      }
    }
  }

  if @height is some(height) {
    var score = @score.only(continuing, -height)
    prove every lane in 0..lane_count {
      if sieve.is_ready(view, lane) { has_score(sieve, view, lane, s, least, 0, score) }
    } by {
      score_starts(sieve, view, lane, s, least, score)
    }

    for n in 0..edge.size {
      invariant every lane in 0..lane_count {
        if is_set(old passed, lane) { is_set(passed, lane) }
      }

      invariant every lane in 0..lane_count {
        if sieve.is_ready(view, lane) and not is_set(passed, lane) {
          is_midway(sieve, view, lane, s, n, edge, rises)
            and has_score(sieve, view, lane, s, least, n, score)
        }
      }

      spec (top, left, had, had_passed) = (edge, rises, score, passed)
      var across = go_down(rows, n, edge[n], edit rises)
      spec bottom = across
      follow_edge(goal, edit across, edit score, edit passed)
      edge[n] = across
      prove every lane in 0..lane_count {
        if sieve.is_ready(view, lane) and not is_set(passed, lane) {
          is_midway(sieve, view, lane, s, n + 1, edge, rises)
            and has_score(sieve, view, lane, s, least, n + 1, score)
        }
      } by {
        prove has_followed(lane, goal, bottom, had, had_passed, across, score, passed)
        column_is_right(sieve, view, lane, s, n, top, left, rises, rows, bottom)
        never_too_low(sieve, view, lane, strip_size * (s + 1), n)
        moves_on(sieve, view, lane, s, n, top, left, edge, rises)
      }
    }

    for b in 0..8 { @score.bits[b] = score.bits[b] }
    prove @score == score
  } else {
    for n in 0..edge.size {
      invariant every lane in 0..lane_count {
        if sieve.is_ready(view, lane) and not is_set(passed, lane) {
          is_midway(sieve, view, lane, s, n, edge, rises)
        }
      }

      spec (top, left) = (edge, rises)
      edge[n] = go_down(rows, n, edge[n], edit rises)
      prove every lane in 0..lane_count {
        if sieve.is_ready(view, lane) and not is_set(passed, lane) {
          is_midway(sieve, view, lane, s, n + 1, edge, rises)
        }
      } by {
        column_is_right(sieve, view, lane, s, n, top, left, rises, rows, edge[n])
        moves_on(sieve, view, lane, s, n, top, left, edge, rises)
      }
    }
  }

  for b in 0..3 * strip_size { @rises[b] = rises[b] }
  prove @rises == rises
  prove every lane in 0..lane_count {
    if sieve.is_ready(view, lane) and not is_set(passed, lane) {
      is_row(sieve, view, lane, strip_size * (s + 1), edge)
        and has_stepped(sieve, view, lane, s, least, self)
    }
  } by {
    strip_ends(sieve, view, lane, s, least, edge, self)
  }
}

// Returns these lanes' rises, with 0 in the others.
inline fn only(rises: Rises, lanes: Bits) -> Rises {
  claim every lane in 0..lane_count {
    every r in 0..strip_size {
      rise_in(result, r, lane) == if is_set(lanes, lane) { rise_in(rises, r, lane) } else { 0 }
    }
  }

  var kept = [no_bits; 3 * strip_size]
  for b in 0..3 * strip_size {
    for k in 0..word_count { kept[b][k] = rises[b][k] & lanes[k] }
  }

  prove every b in 0..3 * strip_size {
    every lane in 0..lane_count {
      is_set(kept[b], lane) == (is_set(rises[b], lane) and is_set(lanes, lane))
    }
  }

  kept
}

type Rows = (read Likeness, read Likeness, read Likeness, read Likeness)

inline fn Strip.rows(self, view: View) -> Rows {
  from view

  [a, b, c, d] = @classes
  (view.likeness(a), view.likeness(b), view.likeness(c), view.likeness(d))
}

// Works out a strip's cells for note n of the piece, and returns the rise across the last.
inline fn go_down(rows: Rows, n: Int, top: Smalls, edit rises: Rises) -> Smalls {
  proved require 0 <= n < piece_size
  claim every lane in 0..lane_count { goes_down(rows, n, lane, top, old rises, rises, result) }

  var across = Smalls {}
  for k in 0..word_count { across.set(k, top.get(k)) }
  prove across == top
  fill_cell(rows.0, n, 0, edit rises, edit across)
  spec first = across
  fill_cell(rows.1, n, 1, edit rises, edit across)
  spec second = across
  fill_cell(rows.2, n, 2, edit rises, edit across)
  spec third = across
  fill_cell(rows.3, n, 3, edit rises, edit across)
  prove every lane in 0..lane_count { goes_down(rows, n, lane, top, old rises, rises, across) } by {
    four_cells_go_down(rows, n, lane, old rises, rises, top, first, second, third, across)
  }

  across
}

inline fn fill_cell(likeness: Likeness, n: Int, row: Int, edit rises: Rises, edit across: Smalls) {
  proved require 0 <= n < piece_size and 0 <= row < strip_size
  claim every b in 0..3 * strip_size { b / 3 == row or rises[b] == (old rises)[b] }
  claim every lane in 0..lane_count {
    is_cell(
      likeness.points(lane, n),
      rise_in(old rises, row, lane),
      (old across).value(lane),
      rise_in(rises, row, lane),
      across.value(lane),
    )
  }

  (same, near) = (copy likeness.same[n], copy likeness.near[n])
  at = 3 * row
  var down = Smalls { one: rises[at], two: rises[at + 1], four: rises[at + 2] }
  spec left = down
  for k in 0..word_count {
    invariant every later in k..word_count {
      down.get(later) == left.get(later) and across.get(later) == (old across).get(later)
    }

    invariant every lane in 0..64 * k {
      is_cell(
        likeness.points(lane, n),
        left.value(lane),
        (old across).value(lane),
        down.value(lane),
        across.value(lane),
      )
    }

    cell = Cell.new(same[k], near[k], down.get(k), across.get(k))
    down.set(k, cell.down)
    across.set(k, cell.across)
  }

  (rises[at], rises[at + 1], rises[at + 2]) = (down.one, down.two, down.four)
}
