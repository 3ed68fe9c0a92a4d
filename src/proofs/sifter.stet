// Why a tune that goes on the belt ends up on each list, unless it misses that list's bar.
part of sifter

spec fn Sieve.suits(self, fragment: [Interval], bar: Int) -> Bool {
  opaque

  match self {
    :close(sieve) => sieve.suits(fragment, bar)
    :bands(sieve) => sieve.suits(fragment, bar)
  }
}

spec fn Sieve.has_cleared(self, lane: Int, fragment: [Interval], notes: [u8], count: Int) -> Bool {
  match self {
    :close(sieve) => sieve.has_cleared(lane, fragment, intervals_of(notes), count)
    :bands(sieve) => sieve.has_cleared(lane, fragment, intervals_of(notes), count)
  }
}

spec fn is_step(before: Sieve, view: View, bar: Int, after: Sieve, passed: Bits) -> Bool {
  opaque

  match before {
    :close(was) => after is :close(now) and close_sieve.is_step(was, view, now, passed)
    :bands(was) => after is :bands(now) and band_sieve.is_step(was, view, bar, now, passed)
  }
}

proof fn stepped_sieve_suits(
  before: Sieve,
  view: View,
  bar: Int,
  after: Sieve,
  passed: Bits,
  fragment: [Interval],
) {
  require is_step(before, view, bar, after, passed), before.suits(fragment, bar)

  claim after.suits(fragment, bar)
}

// Any sieve suits the list, and a belt with these classes shows all that it looks at.
spec fn Lookup.is_served_by(self, classes: [Class]) -> Bool {
  sieve = @sieve else return true
  sieve.suits(@list.query.fragment, @list.bar())
    and belt.has_classes_for(classes, @list.query.fragment)
}

// A lane's tune has got through, or is cleared for the notes of earlier steps and `more` others.
spec fn Lookup.has_sieved(self, moving: Belt, lane: Int, more: Int) -> Bool {
  sieve = @sieve else return true
  rider = moving.rider(lane) else return true
  count = moving.shown(rider) + more
  count == 0
    or is_set(@passed, lane)
    or not is_playable(rider.notes)
    or sieve.has_cleared(lane, @list.query.fragment, rider.notes, count)
}

spec fn Lookup.follows(self, moving: Belt) -> Bool {
  opaque

  @is_served_by(moving.classes) and every lane in 0..lane_count { @has_sieved(moving, lane, 0) }
}

spec fn all_follow(lookups: [Lookup], moving: Belt) -> Bool {
  not moving.is_stepping and every lookup in lookups { lookup.follows(moving) }
}

spec fn rides_in(moving: Belt, lane: Int, fragment: [Interval], tune: Scored) -> Bool {
  moving.rider(lane) is some(rider) and is_scored(tune, fragment, rider.id, rider.notes)
}

spec fn is_riding(moving: Belt, fragment: [Interval], tune: Scored) -> Bool {
  opaque

  any lane in 0..lane_count { rides_in(moving, lane, fragment, tune) }
}

spec fn is_on_belt(moving: Belt, fragment: [Interval], id: Int, notes: [u8]) -> Bool {
  every tune: Scored {
    if is_scored(tune, fragment, id, notes) { is_riding(moving, fragment, tune) }
  }
}

spec fn Lookup.covers(self, moving: Belt, tune: Scored) -> Bool {
  @list.covers(tune) or (@sieve is not none and is_riding(moving, @list.query.fragment, tune))
}

spec fn covers_notes(list: Shortlist, id: Int, notes: [u8]) -> Bool {
  every tune: Scored {
    if is_scored(tune, list.query.fragment, id, notes) { list.covers(tune) }
  }
}

spec fn Lookup.has_listed(self, id: Int, notes: [u8]) -> Bool { covers_notes(@list, id, notes) }

spec fn covers_ending(list: Shortlist, moving: Belt, lane: Int) -> Bool {
  rider = moving.rider(lane) else return true
  not moving.is_ending(rider) or covers_notes(list, rider.id, rider.notes)
}

spec fn keeps(before: Lookup, was: Belt, after: Lookup, now: Belt) -> Bool {
  after.list.query == before.list.query
    and (after.sieve is none) == (before.sieve is none)
    and every tune: Scored {
      if before.covers(was, tune) { after.covers(now, tune) }
    }
}

spec fn all_keep(before: [Lookup], was: Belt, after: [Lookup], now: Belt) -> Bool {
  after.size == before.size and every at in 0..after.size { keeps(before[at], was, after[at], now) }
}

spec fn has_same_sieve(before: Lookup, after: Lookup) -> Bool {
  identical(after.sieve, before.sieve)
    and after.passed == before.passed
    and after.list.query == before.list.query
    and after.list.bar() >= before.list.bar()
}

spec fn only_lists_grow(before: [Lookup], after: [Lookup]) -> Bool {
  after.size == before.size and every at in 0..after.size {
    has_same_sieve(before[at], after[at])
      and shortlist.loses_nothing(before[at].list, after[at].list)
  }
}

proof fn all_still_follow(before: [Lookup], after: [Lookup], carrier: Belt?) {
  require only_lists_grow(before, after)

  claim every at in 0..after.size {
    if carrier is some(moving) and before[at].follows(moving) { after[at].follows(moving) }
  }
}

proof fn loading_loses_nothing(lookup: Lookup, was: Belt, now: Belt, id: Int, notes: [u8]) {
  require lookup.follows(was), belt.is_loaded(was, now, id, notes)

  claim lookup.follows(now) and keeps(lookup, was, lookup, now)
  claim is_on_belt(now, lookup.list.query.fragment, id, notes)

  fragment = lookup.list.query.fragment

  prove every tune: Scored {
    if is_riding(was, fragment, tune) or is_scored(tune, fragment, id, notes) {
      is_riding(now, fragment, tune)
    }
  }
}

// The sieve has seen this step's pieces, and the list covers the tunes that are about to leave.
spec fn has_stepped(before: Lookup, moving: Belt, after: Lookup) -> Bool {
  opaque

  shortlist.loses_nothing(before.list, after.list)
    and (after.sieve is none) == (before.sieve is none)
    and after.is_served_by(moving.classes)
    and every lane in 0..lane_count {
      after.sieve is none
        or (after.has_sieved(moving, lane, piece_size) and covers_ending(after.list, moving, lane))
    }
}

proof fn lane_is_sieved(before: Lookup, moving: Belt, after: Lookup, passed: Bits, lane: Int) {
  require before.follows(moving), moving.shows_riders(), 0 <= lane < lane_count
  require identical(after.list, before.list)
  require before.sieve is some(was)
    and after.sieve is some(now)
    and is_step(was, moving.view, before.list.bar(), now, passed)
  require is_set(after.passed, lane)
    == ((is_set(before.passed, lane) and is_set(moving.view.continuing, lane))
      or is_set(passed, lane))

  claim after.has_sieved(moving, lane, piece_size)

  if before.sieve is some(first)
      and after.sieve is some(next)
      and moving.rider(lane) is some(rider)
      and is_playable(rider.notes)
      and not is_set(after.passed, lane) {
    (fragment, tune) = (before.list.query.fragment, intervals_of(rider.notes))
    (view, start, bar) = (moving.view, moving.shown(rider), before.list.bar())
    belt.view_shows_the_tune(view, moving.classes, lane, fragment, rider.notes, start)
    if first is :close(a) and next is :close(b) {
      close_sieve.step_clears_a_piece(a, view, b, passed, lane, fragment, tune, start, bar)
    } else if first is :bands(a) and next is :bands(b) {
      band_sieve.step_clears_a_piece(a, view, b, passed, lane, fragment, tune, start, bar)
    }
  }
}

proof fn stopped_tune_is_ruled_out(lookup: Lookup, moving: Belt, lane: Int) {
  require lookup.sieve is not none, lookup.is_served_by(moving.classes)
  require lookup.has_sieved(moving, lane, piece_size), not is_set(lookup.passed, lane)

  claim covers_ending(lookup.list, moving, lane)

  if lookup.sieve is some(sieve)
      and moving.rider(lane) is some(rider)
      and moving.is_ending(rider)
      and is_playable(rider.notes) {
    (fragment, tune) = (lookup.list.query.fragment, intervals_of(rider.notes))
    (count, bar) = (moving.shown(rider) + piece_size, lookup.list.bar())
    if rider.notes.size >= 2 {
      match sieve {
        :close(close) =>
          close_sieve.cleared_tune_misses_the_bar(close, lane, fragment, tune, count, bar)
        :bands(bands) =>
          band_sieve.cleared_tune_misses_the_bar(bands, lane, fragment, tune, count, bar)
      }
    }
  }
}

proof fn finishing_loses_nothing(
  before: Lookup,
  after: Lookup,
  was: Belt,
  during: Belt,
  now: Belt,
) {
  require belt.has_same_riders(was, during), belt.has_moved_on(during, now)
  require has_stepped(before, during, after)

  claim after.follows(now) and keeps(before, was, after, now)
}
