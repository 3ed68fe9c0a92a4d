// A much quicker sieve, for a bar that's close to a perfect score.
//
// Against a perfect score, each of the fragment's intervals that isn't matched exactly loses at
// least 2 points, and each extra one in the tune loses 1. So a tune that loses little has most of
// any run of the fragment's intervals, in order and close together.
//
// This looks for that with the table of a longest common subsequence, where a rise is one bit and a
// cell takes two operations. A stretch of the tune gets a mark for each match, and loses one for
// every four notes. The top row charges for those, by rising at every fourth note.
part proofs/close_sieve

import cpu/simd512
import ./alignment
import ./belt { Bits, Class, View, is_set, lane_count, no_bits, word_count }
import ./forward { ending }
import ./melody { Interval }
import ./sliced { Counter, Small }
import ./tile { piece_size }

claim alignment.same_points == 2 and alignment.near_points <= 0
claim alignment.different_points <= 0 and alignment.gap_points <= -1

const notes_for_mark = 4

// How much longer the run is than the points to spare. The usual margin lets about one invented
// tune in 2,000 through. Below the least one, so many get through that the other sieve is quicker.
const margin = 10
const least_margin = 4

// Marks have five bits. They pass this before they can wrap, since they gain at most 3 at a time.
const highest_goal = 29

// Each row has an interval's class, and its last cell's rise from the cell above.
pub type CloseSieve { classes: List<Class>, rises: List<Bits>, marks: Counter<5>, goal: Int }
  claim @rises.size == @classes.size and 0 < @goal <= highest_goal

// Returns none unless the bar is close enough.
pub fn CloseSieve.of(fragment: [Interval], bar: Int) -> CloseSieve? {
  claim if result is some(sieve) { sieve.suits(fragment, bar) }

  spare = max(2 * fragment.size - bar, 0)

  // Points cost the most marks if they're all lost on misses, apart from an odd one.
  (misses, extras) = (spare / 2, spare % 2)
  size = min((spare + extras + margin).round_up(notes_for_mark) - extras, fragment.size)
  goal = size - misses - (size + extras).ceil_div(notes_for_mark)
  if size < spare + least_margin or goal > highest_goal { return none }

  CloseSieve {
    classes: fragment[..size].map(interval => belt.class_of(interval)),
    rises: List.filled(size, no_bits),
    marks: Counter<5>.filled(0),
    goal,
  }
}

// Returns some lanes. A tune that reaches the bar is among them in at least one of its steps, as
// `step_clears_a_piece` and `cleared_tune_misses_the_bar` show.
pub simd fn CloseSieve.step(edit self, view: View) -> Bits {
  claim is_step(old self, view, self, result)

  spec before = self
  simd512.enable()
  var across = [no_bits; piece_size]
  for n in 0..piece_size by notes_for_mark { across[n] = belt.all_bits }

  prove every n in 0..piece_size {
    across[n] == if n % 4 == 0 { belt.all_bits } else { no_bits }
  }

  continuing = copy view.continuing
  for row, class in @classes {
    invariant every later in row..@rises.size { @rises[later] == before.rises[later] }
    invariant every n in 0..piece_size { is_across(before, view, row, n, across[n]) }

    same = view.likeness(class).same
    var down = copy @rises[row]
    for k in 0..word_count { down[k] &= continuing[k] }
    for n in 0..piece_size {
      invariant is_down(before, view, row, n, down)
      invariant every m in 0..n { is_across(before, view, row + 1, m, across[m]) }

      spec (left, above) = (down, across[n])
      fill_cell(same[n], edit down, edit across[n])
      proof cell_is_right(before, view, row, n, same[n], left, above, down, across[n])
    }

    @rises[row] = down
  }

  goal = Counter<5>.filled(@goal)
  var marks = @marks.only(continuing, 0), passed = no_bits
  for four in 0..piece_size / notes_for_mark {
    invariant every lane in 0..lane_count {
      if before.is_ready(view, lane) and not is_set(passed, lane) {
        has_marks(before, view, lane, four, marks.value(lane))
      }
    }

    n = notes_for_mark * four
    spec (had, had_passed) = (marks, passed)
    add_marks(across[n], across[n + 1], across[n + 2], across[n + 3], goal, edit marks, edit passed)
    prove every lane in 0..lane_count {
      if before.is_ready(view, lane) and not is_set(passed, lane) {
        has_marks(before, view, lane, four + 1, marks.value(lane))
      }
    } by {
      prove not is_set(had_passed, lane) and has_marks(before, view, lane, four, had.value(lane))
      prove every m in n..n + 4 {
        Int(is_set(across[m], lane))
          == matched(before, view, lane, @rises.size, m + 1)
            - matched(before, view, lane, @rises.size, m)
      }

      top_row_is_lowest(before, view, lane, @rises.size, n + 4)
    }
  }

  @marks = marks
  passed
}

// Takes the rises of the cells to the left and above, and leaves this cell's.
inline fn fill_cell(same: Bits, edit down: Bits, edit across: Bits) {
  claim is_cell(same, old down, old across, down, across)

  for k in 0..word_count {
    (left, above) = (down[k], across[k])
    down[k] = (same[k] | left) & ~above
    across[k] = (same[k] | above) & ~left
  }
}

// Counts the bottom row's rises at four notes, and adds the lanes that reach the goal to `passed`.
inline fn add_marks(
  a: Bits,
  b: Bits,
  c: Bits,
  d: Bits,
  goal: Counter<5>,
  edit marks: Counter<5>,
  edit passed: Bits,
) {
  claim every lane in 0..lane_count {
    marks.value(lane) == ((old marks).value(lane) + rises_in(a, b, c, d, lane) - 1).floor_mod(32)
      and is_set(passed, lane)
        == (is_set(old passed, lane) or marks.value(lane) >= goal.value(lane))
  }

  for k in 0..word_count {
    invariant every later in k..word_count {
      passed[later] == (old passed)[later]
        and every digit in 0..5 { marks.bits[digit][later] == (old marks).bits[digit][later] }
    }

    invariant every lane in 0..64 * k {
      marks.value(lane) == ((old marks).value(lane) + rises_in(a, b, c, d, lane) - 1).floor_mod(32)
        and is_set(passed, lane)
          == (is_set(old passed, lane) or marks.value(lane) >= goal.value(lane))
    }

    marks.add_less_one(k, count(a[k], b[k], c[k], d[k]))
    passed[k] |= marks.reaches(k, goal)
  }
}

// Adds up four bits in each lane.
inline fn count(a: u64, b: u64, c: u64, d: u64) -> Small {
  claim every bit in 0..64 {
    result.value(bit)
      == Int(has_bit(a, bit)) + Int(has_bit(b, bit)) + Int(has_bit(c, bit)) + Int(has_bit(d, bit))
  }

  (one, two) = (a ^ b ^ c, (a & b) | (c & (a | b)))
  Small { one: one ^ d, two: two ^ (one & d), four: two & one & d }
}
