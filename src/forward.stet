// The table that's filled from the first notes to the last, as the lanes and the sieves fill
// theirs. This is only for proofs, and shows that its highest cell is the plain alignment's score.
import ./alignment { cell, points_at, true_score }
import ./melody { Interval }

// The most that a passage earns if it ends at note i of the fragment and note j of the tune. Either
// may be past its melody's end.
pub spec fn ending(fragment: [Interval], tune: [Interval], i: Int, j: Int) -> Int {
  decreases max(i, 0) + max(j, 0)
  claim 0 <= result <= 2 * max(i, 0)

  if i <= 0 or j <= 0 { return 0 }
  paired = ending(fragment, tune, i - 1, j - 1) + points_at(fragment, tune, i - 1, j - 1)
  skipped = max(ending(fragment, tune, i - 1, j), ending(fragment, tune, i, j - 1)) - 1
  max(max(paired, skipped), 0)
}

// A passage that ends at a place, and one that starts there, make a passage together.
pub proof fn no_ending_beats_the_score(fragment: [Interval], tune: [Interval], i: Int, j: Int) {
  decreases max(i, 0) + max(j, 0)

  claim ending(fragment, tune, i, j) + cell(fragment, tune, i, j) <= true_score(fragment, tune)

  alignment.cell_is_at_most_the_score(fragment, tune, i, j)
  if i > 0 and j > 0 {
    no_ending_beats_the_score(fragment, tune, i - 1, j - 1)
    no_ending_beats_the_score(fragment, tune, i - 1, j)
    no_ending_beats_the_score(fragment, tune, i, j - 1)
  }
}

pub spec fn endings_are_at_most(fragment: [Interval], tune: [Interval], most: Int) -> Bool {
  every i in 0..fragment.size + 1 {
    every j in 0..tune.size + 1 { ending(fragment, tune, i, j) <= most }
  }
}

proof fn passages_through(fragment: [Interval], tune: [Interval], most: Int, i: Int, j: Int) {
  require endings_are_at_most(fragment, tune, most), 0 <= i <= fragment.size, 0 <= j <= tune.size
  decreases fragment.size + tune.size - i - j

  claim ending(fragment, tune, i, j) + cell(fragment, tune, i, j) <= most

  if i < fragment.size and j < tune.size {
    passages_through(fragment, tune, most, i + 1, j + 1)
    passages_through(fragment, tune, most, i + 1, j)
    passages_through(fragment, tune, most, i, j + 1)
  }
}

pub proof fn endings_limit_the_score(fragment: [Interval], tune: [Interval], most: Int) {
  require endings_are_at_most(fragment, tune, most)

  claim true_score(fragment, tune) <= most

  prove every i in 0..fragment.size {
    every j in 0..tune.size { cell(fragment, tune, i, j) <= most }
  } by {
    passages_through(fragment, tune, most, i, j)
  }
}

// If no cell of row `first` is above `most`, each row after that adds 2 at most.
pub proof fn later_rows_gain_two(
  fragment: [Interval],
  tune: [Interval],
  first: Int,
  most: Int,
  i: Int,
  j: Int,
) {
  require every at in 0..tune.size + 1 { ending(fragment, tune, first, at) <= most }
  require 0 <= first <= i, 0 <= j <= tune.size
  decreases i + j

  claim ending(fragment, tune, i, j) <= most + 2 * (i - first)

  if i > first and j > 0 {
    later_rows_gain_two(fragment, tune, first, most, i - 1, j - 1)
    later_rows_gain_two(fragment, tune, first, most, i - 1, j)
    later_rows_gain_two(fragment, tune, first, most, i, j - 1)
  }
}
