// Rules out tunes that can't reach a score, by Smith-Waterman alignment on bits.
//
// Neighboring cells of the table differ by -1 to 3, so only their differences are kept, as *rises*
// that are one more than that. A cell then takes 12 operations for 512 tunes.
//
// Rises can't tell when a score falls below 0 or reaches the bar. So the scores themselves are only
// counted along a few rows, at the edges of *bands*, and passages have to start and end there. The
// best score found is at most `slack` short of the real one.
import cpu/simd512
import ./alignment
import ./belt { Bits, Class, Likeness, View, no_bits, word_count }
import ./melody { Interval }
import ./sliced { Counter, Small, Smalls }
import ./tile { piece_size }

// The sums below, and the slack, are worked out for these points.
claim alignment.same_points == 2 and alignment.near_points == 0
claim alignment.different_points == -1 and alignment.gap_points == -1

// A band is made of strips, whose rows stay in registers.
const strip_size = 4

// An end of a passage can be moved to an edge by dropping pairs, for 2 points a row, or by adding
// gaps, for 1. The cheaper way costs at most two thirds of the band's height.
fn slack_for(height: Int) -> Int { 2 * (2 * height / 3) }

// A score has a sign and seven bits. It passes this before it can wrap, since it gains at most 3.
const highest_goal = 125

// A row takes 320 bytes, and with more than this they would crowd the cache.
pub const most_rows = 2048

// Three bits for each row of a strip. An array of Smalls wouldn't be kept in registers.
type Rises = [Bits; 3 * strip_size]

// Each row has its interval's class, and its last cell's rise from the cell above. If the strip
// ends a band, `height` is the band's, and `score` is its last cell, which is at least `-height`.
data Strip { classes: [Class; strip_size], rises: Rises, height: Int?, score: Counter<8> }

pub type BandSieve {
  strips: List<Strip>,
  slack: Int,
  edge: List<Smalls> where it.size <= piece_size,  // This is scratch, for the row between strips.
}

// Returns none if so many tunes would get through that it's quicker to score them all.
pub fn BandSieve.of(fragment: [Interval], bar: Int) -> BandSieve? {
  if not (8 < bar <= 3 * highest_goal / 2) or fragment.size > most_rows { return none }

  // High scores are further apart, so more slack lets few more of them through.
  BandSieve.new(fragment, if bar < 50 { 1 } else { 2 })
}

fn BandSieve.new(fragment: [Interval], strips_in_band: Int) -> BandSieve {
  // The first and last intervals may be outside the bands, as each is one pair from an edge.
  count = max(fragment.size - 2, 0).ceil_div(strip_size)
  strips = List.filled_by(count, n => {
    var classes = [Class(belt.class_count / 2); strip_size]  // Spare rows get the rarest class.
    for row, interval in fragment[1..].chunk_up_to(n, strip_size) {
      classes[row] = belt.class_of(interval)
    }

    depth = n % strips_in_band + 1
    height = if depth == strips_in_band or n == count - 1 { some(depth * strip_size) } else { none }
    Strip { classes, rises: [no_bits; 3 * strip_size], height, score: Counter<8>.filled(0) }
  })

  slack = slack_for(strips_in_band * strip_size)
  BandSieve { strips, slack, edge: List.filled(piece_size, Smalls {}) }
}

// A cell's rises from the cell above it and from the cell to its left.
data Cell { down: Small, across: Small }

// `left` and `above` are those cells' rises from the one diagonally before. With `gain` as the most
// of those two and of the pair's points plus 2, `down` is `gain - above` and `across` is
// `gain - left`.
//
// A search by computer found these twelve gates, whose middle values have no simple meaning. Each
// has three inputs, which makes it one instruction with AVX-512. A test tries all 75 cases.
inline fn Cell.new(same: u64, near: u64, left: Small, above: Small) -> Cell {
  four = same | left.four | above.four
  p = choose(above.two, above.one & ~four, four)
  q = choose(above.two, p, ~(near | p))
  r = choose(q, ~p, left.one)
  s = choose(four, ~(r | left.two), r & left.two)
  across_one = ~s & (left.one ^ q)
  down_one = across_one ^ above.one ^ left.one
  t = choose(s, above.one & down_one, above.one | down_one)
  Cell {
    down: Small { one: down_one, two: is_sum(four, t, above.two), four: p & ~(above.four ^ t) },
    across: Small { one: across_one, two: is_sum(four, r, left.two), four: s & four & ~left.four },
  }
}

inline fn choose(lanes: u64, if_set: u64, otherwise: u64) -> u64 {
  (lanes & if_set) | (~lanes & otherwise)
}

inline fn is_sum(total: u64, a: u64, b: u64) -> u64 { choose(a, total & ~b, ~(total ^ b)) }

// Returns what a rise along an edge becomes when scores below 0 count as 0.
inline fn floored(rise: Small, was_negative: u64, score: Counter<8>, k: Int) -> Small {
  (one, two, is_negative) = (score.bits[0][k], score.bits[1][k], score.bits[7][k])

  // A score that has just stopped being negative is 0, 1 or 2.
  Small {
    one: is_negative | choose(was_negative, ~one, rise.one),
    two: choose(was_negative, ~is_negative & (one | two), rise.two),
    four: ~was_negative & rise.four,
  }
}

// Returns some lanes. A tune that scores `bar` or more is among them in at least one of its steps.
pub simd fn BandSieve.step(edit self, view: View, bar: Int) -> Bits {
  require bar > @slack

  simd512.enable()
  goal = Counter<7>.filled(min(bar - @slack, highest_goal))
  continuing = copy view.continuing
  var passed = no_bits

  edit edge = @edge[..]
  edge.fill(Smalls { one: belt.all_bits })  // The top row's cells are all 0.
  for edit strip in @strips {
    var rises = [no_bits; 3 * strip_size]
    for b in 0..3 * strip_size {
      for k in 0..word_count { rises[b][k] = strip.rises[b][k] & continuing[k] }
    }

    rows = strip.rows(view)

    if strip.height is some(height) {
      var score = strip.score.only(continuing, -height)
      for n in 0..edge.size {
        var across = go_down(rows, n, edge[n], edit rises)
        for k in 0..word_count {
          was_negative = score.bits[7][k]
          score.add_less_one(k, across.get(k))
          passed[k] |= score.reaches(k, goal) & ~score.bits[7][k]
          across.set(k, floored(across.get(k), was_negative, score, k))
        }

        edge[n] = across
      }

      for b in 0..8 { strip.score.bits[b] = score.bits[b] }
    } else {
      for n in 0..edge.size { edge[n] = go_down(rows, n, edge[n], edit rises) }
    }

    for b in 0..3 * strip_size { strip.rises[b] = rises[b] }
  }

  passed
}

type Rows = (read Likeness, read Likeness, read Likeness, read Likeness)

inline fn Strip.rows(self, view: View) -> Rows {
  from view

  [a, b, c, d] = @classes
  (view.likeness(a), view.likeness(b), view.likeness(c), view.likeness(d))
}

// Works out a strip's cells for note n of the piece, and returns the rise across the last.
inline fn go_down(rows: Rows, n: Int, top: Smalls, edit rises: Rises) -> Smalls {
  var across = Smalls {}
  for k in 0..word_count { across.set(k, top.get(k)) }
  fill_cell(rows.0, n, 0, edit rises, edit across)
  fill_cell(rows.1, n, 1, edit rises, edit across)
  fill_cell(rows.2, n, 2, edit rises, edit across)
  fill_cell(rows.3, n, 3, edit rises, edit across)
  across
}

inline fn fill_cell(likeness: Likeness, n: Int, row: Int, edit rises: Rises, edit across: Smalls) {
  (same, near) = (copy likeness.same[n], copy likeness.near[n])
  at = 3 * row
  var down = Smalls { one: rises[at], two: rises[at + 1], four: rises[at + 2] }
  for k in 0..word_count {
    cell = Cell.new(same[k], near[k], down.get(k), across.get(k))
    down.set(k, cell.down)
    across.set(k, cell.across)
  }

  (rises[at], rises[at + 1], rises[at + 2]) = (down.one, down.two, down.four)
}
