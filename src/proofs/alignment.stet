// Lemmas about the table and its passages.
part of alignment

pub proof fn cell_is_at_most_the_score(fragment: [Interval], tune: [Interval], i: Int, j: Int) {
  claim cell(fragment, tune, i, j) <= true_score(fragment, tune)

  prove if 0 <= i < fragment.size {
    best_in_row(fragment, tune, i, tune.size) <= true_score(fragment, tune)
  }
}

pub proof fn peak_of_all_rows(fragment: [Interval], tune: [Interval], best: Int, place: Place) {
  require is_peak_from(fragment, tune, 0, best, place)

  claim best == true_score(fragment, tune) and is_first_peak(fragment, tune, place)

  cell_is_at_most_the_score(fragment, tune, place.fragment, place.tune)
}

// What a passage will have earned, if it's finished in the best way.
spec fn prospect(fragment: [Interval], tune: [Interval], places: [Place]) -> Int {
  earned(fragment, tune, places) + cell_at(fragment, tune, tip(places))
}

proof fn earns_at_most_its_cell(fragment: [Interval], tune: [Interval], places: [Place]) {
  require is_passage(fragment, tune, places)

  claim prospect(fragment, tune, places) <= cell_at(fragment, tune, places[0])

  if places.size > 1 {
    earns_at_most_its_cell(fragment, tune, places[..places.size - 1])
  }
}

proof fn shown_steps_lose_nothing(fragment: [Interval], tune: [Interval], places: [Place]) {
  require starts_shown(fragment, tune, places)

  claim is_passage(fragment, tune, places)
  claim prospect(fragment, tune, places) == true_score(fragment, tune)

  if places.size > 1 {
    shown_steps_lose_nothing(fragment, tune, places[..places.size - 1])
  }
}

pub proof fn shown_is_best(fragment: [Interval], tune: [Interval], found: Alignment) {
  require is_shown(fragment, tune, found)

  claim is_best_passage(fragment, tune, found)

  shown_steps_lose_nothing(fragment, tune, found.passage)
}

pub proof fn only_one_is_shown(fragment: [Interval], tune: [Interval], a: Alignment, b: Alignment) {
  require is_shown(fragment, tune, a), is_shown(fragment, tune, b)

  claim a == b

  prove a.passage[0] == b.passage[0]
  prove every k in 0..min(a.passage.size, b.passage.size) { a.passage[k] == b.passage[k] }
  prove a.passage.size == b.passage.size
}
