// A much quicker sieve, for a bar that's close to a perfect score.
//
// Against a perfect score, each of the fragment's intervals that isn't matched exactly loses at
// least 2 points, and each extra one in the tune loses 1. So a tune that loses little has most of
// any run of the fragment's intervals, in order and close together.
//
// This looks for that with the table of a longest common subsequence, where a rise is one bit and a
// cell takes two operations. A stretch of the tune gets a mark for each match, and loses one for
// every four notes. The top row charges for those, by rising at every fourth note.
import cpu/simd512
import ./alignment
import ./belt { Bits, Class, View, no_bits, word_count }
import ./melody { Interval }
import ./sliced { Counter, Small }
import ./tile { piece_size }

claim alignment.same_points == 2 and alignment.near_points <= 0
claim alignment.different_points <= 0 and alignment.gap_points <= -1

const notes_for_mark = 4

// How much longer the run is than the points to spare. The usual margin lets about one invented
// tune in 2,000 through. Below the least one, so many get through that the other sieve is quicker.
const margin = 10
const least_margin = 4

// Marks have five bits. They pass this before they can wrap, since they gain at most 3 at a time.
const highest_goal = 29

// Each row has an interval's class, and its last cell's rise from the cell above.
pub type CloseSieve { classes: List<Class>, rises: List<Bits>, marks: Counter<5>, goal: Int }

// Returns none unless the bar is close enough.
pub fn CloseSieve.of(fragment: [Interval], bar: Int) -> CloseSieve? {
  spare = max(2 * fragment.size - bar, 0)

  // Points cost the most marks if they're all lost on misses, apart from an odd one.
  (misses, extras) = (spare / 2, spare % 2)
  size = min((spare + extras + margin).round_up(notes_for_mark) - extras, fragment.size)
  goal = size - misses - (size + extras).ceil_div(notes_for_mark)
  if size < spare + least_margin or goal > highest_goal { return none }

  CloseSieve {
    classes: fragment[..size].map(interval => belt.class_of(interval)),
    rises: List.filled(size, no_bits),
    marks: Counter<5>.filled(0),
    goal,
  }
}

// Returns some lanes. A tune that reaches the bar is among them in at least one of its steps.
pub simd fn CloseSieve.step(edit self, view: View) -> Bits {
  simd512.enable()
  var across = [no_bits; piece_size]
  for n in 0..piece_size by notes_for_mark { across[n] = belt.all_bits }

  continuing = copy view.continuing
  for row, class in @classes {
    same = view.likeness(class).same
    var down = copy @rises[row]
    for k in 0..word_count { down[k] &= continuing[k] }
    for n in 0..piece_size {
      for k in 0..word_count {
        (left, above) = (down[k], across[n][k])
        down[k] = (same[n][k] | left) & ~above
        across[n][k] = (same[n][k] | above) & ~left
      }
    }

    @rises[row] = down
  }

  goal = Counter<5>.filled(@goal)
  var marks = @marks.only(continuing, 0), passed = no_bits
  for n in 0..piece_size by notes_for_mark {
    for k in 0..word_count {
      marks.add_less_one(
        k,
        count(across[n][k], across[n + 1][k], across[n + 2][k], across[n + 3][k]),
      )
      passed[k] |= marks.reaches(k, goal)
    }
  }

  @marks = marks
  passed
}

// Adds up four bits in each lane.
inline fn count(a: u64, b: u64, c: u64, d: u64) -> Small {
  (one, two) = (a ^ b ^ c, (a & b) | (c & (a | b)))
  Small { one: one ^ d, two: two ^ (one & d), four: two & one & d }
}
