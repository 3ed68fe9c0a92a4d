// What a slip in a fragment can cost it, against any tune. This is only for proofs.
import ./alignment { cell, true_score }
import ./melody { Interval, Pitch, intervals_of }

spec fn score_of(notes: [Pitch], tune: [Interval]) -> Int { true_score(intervals_of(notes), tune) }

// An added note takes at most 4 points off a score, whatever it is and wherever it goes.
pub proof fn added_note_costs_little(notes: [Pitch], at: Int, ornament: Pitch, tune: [Interval]) {
  require 0 <= at <= notes.size

  spec played = notes[..at] + [ornament] + notes[at..]
  claim score_of(played, tune) >= score_of(notes, tune) - 4

  (first, end) = (max(at - 1, 0), max(min(at, notes.size - 1), 0))
  change_costs_little(intervals_of(notes), intervals_of(played), first, end, tune)
}

// A forgotten note takes at most 6 points off a score.
pub proof fn forgotten_note_costs_little(notes: [Pitch], at: Int, tune: [Interval]) {
  require 0 <= at < notes.size

  spec played = notes[..at] + notes[at + 1..]
  claim score_of(played, tune) >= score_of(notes, tune) - 6

  (first, end) = (max(at - 1, 0), min(at + 1, notes.size - 1))
  change_costs_little(intervals_of(notes), intervals_of(played), first, end, tune)
}

// `changed` has any number of other intervals in place of those from `first` up to `end`.
spec fn is_change(fragment: [Interval], changed: [Interval], first: Int, end: Int) -> Bool {
  growth = changed.size - fragment.size
  0 <= first <= end <= fragment.size
    and first <= end + growth
    and (every i in 0..first { changed[i] == fragment[i] })
    and every i in end..fragment.size { changed[i + growth] == fragment[i] }
}

// Each interval that's gone may have earned 2, and it takes a point a step to get past the change.
spec fn cost(gone: Int, added: Int) -> Int { 2 * gone + max(gone, added) }

proof fn cells_after(
  fragment: [Interval],
  changed: [Interval],
  first: Int,
  end: Int,
  tune: [Interval],
  i: Int,
  j: Int,
) {
  require is_change(fragment, changed, first, end), end <= i <= fragment.size, 0 <= j <= tune.size
  decreases fragment.size + tune.size - i - j

  claim cell(fragment, tune, i, j) == cell(changed, tune, i + changed.size - fragment.size, j)

  if i < fragment.size and j < tune.size {
    cells_after(fragment, changed, first, end, tune, i + 1, j + 1)
    cells_after(fragment, changed, first, end, tune, i + 1, j)
    cells_after(fragment, changed, first, end, tune, i, j + 1)
  }
}

// A passage has this many of the old intervals, and of the new ones, left to pass.
proof fn cells_within(
  fragment: [Interval],
  changed: [Interval],
  first: Int,
  end: Int,
  tune: [Interval],
  gone: Int,
  added: Int,
  j: Int,
) {
  spec new_end = end + changed.size - fragment.size

  require is_change(fragment, changed, first, end)
  require 0 <= gone <= end - first, 0 <= added <= new_end - first, 0 <= j <= tune.size
  decreases gone + added + tune.size - j

  claim cell(fragment, tune, end - gone, j)
    <= cell(changed, tune, new_end - added, j) + cost(gone, added)

  if gone == 0 and added == 0 {
    cells_after(fragment, changed, first, end, tune, end, j)
  } else if gone == 0 {
    cells_within(fragment, changed, first, end, tune, 0, added - 1, j)
  } else if j < tune.size {
    cells_within(fragment, changed, first, end, tune, gone - 1, max(added - 1, 0), j + 1)
    cells_within(fragment, changed, first, end, tune, gone - 1, added, j)
    cells_within(fragment, changed, first, end, tune, gone, added, j + 1)
  }
}

proof fn cells_before(
  fragment: [Interval],
  changed: [Interval],
  first: Int,
  end: Int,
  tune: [Interval],
  i: Int,
  j: Int,
) {
  require is_change(fragment, changed, first, end), 0 <= i <= first, 0 <= j <= tune.size
  decreases first + tune.size - i - j

  spec added = end - first + changed.size - fragment.size
  claim cell(fragment, tune, i, j) <= cell(changed, tune, i, j) + cost(end - first, added)

  if i == first {
    cells_within(fragment, changed, first, end, tune, end - first, added, j)
  } else if j < tune.size {
    cells_before(fragment, changed, first, end, tune, i + 1, j + 1)
    cells_before(fragment, changed, first, end, tune, i + 1, j)
    cells_before(fragment, changed, first, end, tune, i, j + 1)
  }
}

proof fn change_costs_little(
  fragment: [Interval],
  changed: [Interval],
  first: Int,
  end: Int,
  tune: [Interval],
) {
  require is_change(fragment, changed, first, end)

  spec growth = changed.size - fragment.size
  spec most = true_score(changed, tune) + cost(end - first, end - first + growth)
  claim true_score(fragment, tune) <= most

  prove every i in 0..fragment.size {
    every j in 0..tune.size { cell(fragment, tune, i, j) <= most }
  } by {
    if i <= first {
      cells_before(fragment, changed, first, end, tune, i, j)
      alignment.cell_is_at_most_the_score(changed, tune, i, j)
    } else if i < end {
      cells_within(fragment, changed, first, end, tune, end - i, 0, j)
    } else {
      cells_after(fragment, changed, first, end, tune, i, j)
    }
  }
}
