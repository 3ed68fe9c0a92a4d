// One core's share of a search. It passes each tune on to the shortlists that it may belong on.
part proofs/sifter

import ./alignment
import ./band_sieve { BandSieve }
import ./belt { Belt, Bits, Class, View, is_set, lane_count, no_bits, word_count }
import ./close_sieve { CloseSieve }
import ./melody { Interval, intervals_of, is_playable }
import ./shortlist { Query, Scored, Shortlist, is_scored }
import ./tile { piece_size }
import ./visitor { Visitor }

type Sieve = close(CloseSieve) | bands(BandSieve)

fn Sieve.of(list: Shortlist) -> Sieve? {
  claim if result is some(sieve) { sieve.suits(list.query.fragment, list.bar()) }

  if CloseSieve.of(list.query.fragment, list.bar()) is some(sieve) { return :close(sieve) }
  :bands(try BandSieve.of(list.query.fragment, list.bar()))
}

inline fn Sieve.step(edit self, view: View, bar: Int) -> Bits {
  claim is_step(old self, view, bar, self, result)

  match edit self {
    :close(sieve) => sieve.step(view)
    :bands(sieve) => sieve.step(view, bar)
  }
}

// The work for one query. `passed` has the lanes whose tunes have got through its sieve.
data Lookup { list: Shortlist, sieve: Sieve? = none, passed: Bits = no_bits }

type Stage =
  | sampling(tunes_left: Int)  // A sieve needs a bar, so this many more tunes are all scored first.
  | sieving                    // Each lookup has a sieve, if one suits its bar.
  | never_sieving              // A fragment is too long for a sieve, so every tune is scored.

pub type Sifter {
  lookups: List<Lookup>,
  stage: Stage,
  unsieved: List<Size>,  // These lookups are given every tune.
  belt: Belt? = none,
}
  claim if @belt is some(moving) { @stage is :sieving and not moving.is_stepping }
  claim every at, lookup in @lookups { lookup.sieve is not none or @unsieved.has(at) }
  claim every lookup in @lookups {
    if @belt is some(moving) { lookup.follows(moving) } else { lookup.sieve is none }
  }

pub spec fn Sifter.queries(self) -> [Query] { @lookups.map(lookup => lookup.list.query) }

// That query's list has the tune, or has ruled it out, or the tune is still on the belt.
pub spec fn Sifter.covers(self, query: Int, tune: Scored) -> Bool {
  0 <= query < @lookups.size
    and if @belt is some(moving) {
      @lookups[query].covers(moving, tune)
    } else {
      @lookups[query].list.covers(tune)
    }
}

pub spec fn loses_nothing(before: Sifter, after: Sifter) -> Bool {
  after.queries() == before.queries() and every query in 0..before.lookups.size {
    every tune: Scored {
      if before.covers(query, tune) { after.covers(query, tune) }
    }
  }
}

pub Sifter is Visitor {
  spec fn has_had(self, id: Int, notes: [u8]) -> Bool {
    every at, query in @queries() {
      every tune: Scored {
        if is_scored(tune, query.fragment, id, notes) { @covers(at, tune) }
      }
    }
  }

  spec fn extends(self, earlier: Sifter) -> Bool { loses_nothing(earlier, self) }

  // Only the first `size` notes are the tune's.
  inline fn add(edit self, id: Size, notes: [u8], size: Size) {
    claim loses_nothing(old self, self)
    claim @has_had(id, notes[..size])

    if size < 2 { return }  // It has no intervals, so it scores 0 and misses every bar.

    match @stage {
      :sampling(0) => @start_sieves()
      :sampling(tunes_left) => @stage = :sampling(tunes_left - 1)
      :sieving | :never_sieving => {}
    }

    if size > belt.most_notes {
      @add_to_all(id, notes[..size])
    } else {
      @add_to_unsieved(id, notes[..size])
      @load(id, notes, size)
    }
  }
}

pub fn Sifter.new(queries: [Query]) -> Sifter {
  claim result.queries() == queries

  Sifter {
    lookups: queries.map(query => Lookup { list: Shortlist.new(query) }),
    stage: first_stage(queries),
    unsieved: List.filled_by(queries.size, at => Size(at)),
  }
}

fn first_stage(queries: [Query]) -> Stage {
  if queries.any(query => query.fragment.size > band_sieve.most_rows) { return :never_sieving }
  :sampling(queries.map(sample_size).max() else 0)
}

// A sample is whole vectors of tunes, and has to fill the list with some to spare to set a useful
// bar. With a vector for every 24 places, it's over 2.5 times as long as the list. It can be that
// small because the cores pool their samples. This only affects speed.
const places_for_vector = 24

fn sample_size(query: Query) -> Int {
  if query.has_bar() { return 0 }
  (query.count / places_for_vector + 1).saturating_mul(tile.lane_count)
}

// Tunes that have got through a sieve are scored as soon as they fill a vector, to raise the bar.
// Others wait until there are enough to sort by length.
const small_batch = 64
const large_batch = 1024

fn Sifter.add_to_all(edit self, id: Size, notes: [u8]) {
  claim loses_nothing(old self, self)
  claim every lookup in @lookups { lookup.has_listed(id, notes) }

  for edit lookup in @lookups { lookup.list.add(id, notes, large_batch) }
}

inline fn Sifter.add_to_unsieved(edit self, id: Size, notes: [u8]) {
  claim loses_nothing(old self, self)
  claim every lookup in @lookups { lookup.sieve is not none or lookup.has_listed(id, notes) }

  for at in @unsieved { @lookups[at].list.add(id, notes, large_batch) }

  proof all_still_follow(old @lookups, @lookups, @belt)
}

// Puts a tune on the belt, if there's one.
inline fn Sifter.load(edit self, id: Size, notes: [u8], size: Size) {
  proved require size <= notes.size
  proved require every lookup in @lookups {
    lookup.sieve is not none or lookup.has_listed(id, notes[..size])
  }

  claim loses_nothing(old self, self)
  claim every at, lookup in @lookups {
    every tune: Scored {
      if is_scored(tune, lookup.list.query.fragment, id, notes[..size]) { @covers(at, tune) }
    }
  }

  if edit @belt is some(moving) {
    spec first = moving
    while not moving.has_room(size) {
      invariant all_follow(@lookups, moving) and all_keep(old @lookups, first, @lookups, moving)

      step(edit moving, edit @lookups)
    }

    spec unloaded = moving
    moving.load(id, notes, size)
    prove every lookup in @lookups {
      lookup.follows(moving)
        and keeps(lookup, unloaded, lookup, moving)
        and is_on_belt(moving, lookup.list.query.fragment, id, notes[..size])
    } by {
      loading_loses_nothing(lookup, unloaded, moving, id, notes[..size])
    }
  }
}

fn Sifter.start_sieves(edit self) {
  proved require @belt is none
  claim loses_nothing(old self, self)

  var classes = List<Class>()
  @unsieved.clear()
  for at, edit lookup in @lookups {
    invariant every done in 0..at {
      shortlist.loses_nothing((old @lookups)[done].list, @lookups[done].list)
    }

    lookup.start_sieve(edit classes)
    if lookup.sieve is none { @unsieved.push(at) }
  }

  @stage = :sieving
  if @lookups.any(lookup => lookup.sieve is not none) { @belt = Belt.new(classes) }
}

// Adds the classes that its sieve will look at, if it gets one.
fn Lookup.start_sieve(edit self, edit classes: List<Class>) {
  claim shortlist.loses_nothing(old @list, @list) and @is_served_by(classes)
  claim every class in old classes { classes.has(class) }

  @list.score_waiting()
  @sieve = Sieve.of(@list)
  if @sieve is none { return }
  for interval in @list.query.fragment { classes.push_unique(belt.class_of(interval)) }
}

fn step(edit moving: Belt, edit lookups: [Lookup]) {
  proved require all_follow(lookups, moving)
  claim all_follow(lookups, moving) and all_keep(old lookups, old moving, lookups, moving)

  moving.start_step()
  spec during = moving
  for edit lookup in lookups { lookup.step(moving) }

  moving.finish_step()
  prove every at, lookup in lookups {
    lookup.follows(moving) and keeps((old lookups)[at], old moving, lookup, moving)
  } by {
    finishing_loses_nothing((old lookups)[at], lookup, old moving, during, moving)
  }
}

// Sieves the pieces that are in view, and lists the tunes that end there and have got through.
fn Lookup.step(edit self, moving: Belt) {
  proved require @follows(moving) and moving.shows_riders()
  claim has_stepped(old self, moving, self)

  edit sieve = @sieve else return
  spec before = sieve
  passed = sieve.step(moving.view, @list.bar())
  proof stepped_sieve_suits(before, moving.view, @list.bar(), sieve, passed, @list.query.fragment)
  @passed = passed_so_far(@passed, moving.view.continuing, passed)
  spec sieved = self
  prove every lane in 0..lane_count { sieved.has_sieved(moving, lane, piece_size) } by {
    lane_is_sieved(old self, moving, sieved, passed, lane)
  }

  list_endings(moving, @passed, edit @list)
  prove every lane in 0..lane_count { covers_ending(@list, moving, lane) } by {
    if not is_set(@passed, lane) { stopped_tune_is_ruled_out(sieved, moving, lane) }
  }
}

inline fn passed_so_far(earlier: Bits, continuing: Bits, now: Bits) -> Bits {
  claim every lane in 0..lane_count {
    is_set(result, lane)
      == ((is_set(earlier, lane) and is_set(continuing, lane)) or is_set(now, lane))
  }

  var lanes = no_bits
  for k in 0..word_count { lanes[k] = (earlier[k] & continuing[k]) | now[k] }
  lanes
}

fn list_endings(moving: Belt, passed: Bits, edit list: Shortlist) {
  claim shortlist.loses_nothing(old list, list)
  claim every lane in 0..lane_count {
    if is_set(passed, lane) { covers_ending(list, moving, lane) }
  }

  lanes = moving.ending_among(passed)
  for at, lane in lanes {
    invariant every done in lanes[..at] { covers_ending(list, moving, done) }

    (id, notes) = moving.tune_in(lane)
    list.add(id, notes, small_batch)
  }
}

pub fn Sifter.take_news(edit self, query: Size) -> List<Scored> {
  claim loses_nothing(old self, self)

  @lookups[query].list.take_news()
}

pub fn Sifter.raise_bar(edit self, query: Size, bar: Int) {
  claim loses_nothing(old self, self)

  @lookups[query].list.raise_bar(bar)
}

// Returns a shortlist for each query.
pub fn Sifter.finish(take self) -> List<Shortlist> {
  claim result.map(list => list.query) == (old self).queries()
  claim every at, list in result {
    every tune: Scored {
      if (old self).covers(at, tune) { list.covers(tune) }
    }
  }

  if edit @belt is some(moving) {
    spec first = moving
    while not moving.is_empty() {
      invariant all_follow(@lookups, moving) and all_keep(old @lookups, first, @lookups, moving)

      step(edit moving, edit @lookups)
    }
  }

  spec done = @lookups
  var lists = List<Shortlist>()
  for at, lookup in take @lookups {
    invariant lists.size == at and every k in 0..at { identical(lists[k], done[k].list) }

    lists.push(lookup.list)
  }

  lists
}
