// One core's share of a search. It passes each tune on to the shortlists that it may belong on.
import ./band_sieve { BandSieve }
import ./belt { Belt, Bits, no_bits, word_count }
import ./close_sieve { CloseSieve }
import ./shortlist { Query, Scored, Shortlist }

type Sieve = close(CloseSieve) | bands(BandSieve)

fn Sieve.of(list: Shortlist) -> Sieve? {
  if CloseSieve.of(list.query.fragment, list.bar()) is some(sieve) { return :close(sieve) }
  :bands(try BandSieve.of(list.query.fragment, list.bar()))
}

// `passed` has the lanes whose tunes have got through the sieve.
data Sieved { list: Size, sieve: Sieve, passed: Bits = no_bits }

pub type Sifter {
  lists: List<Shortlist>,
  sample_left: Int,      // A sieve needs a bar, so this many more tunes are all scored first.
  unsieved: List<Size>,  // These lists are given every tune.
  sieved: List<Sieved> = [],
  belt: Belt? = none,
}
  claim if @belt is some(moving) { not moving.is_stepping }

pub fn Sifter.new(queries: [Query]) -> Sifter {
  Sifter {
    lists: queries.map(query => Shortlist.new(query)),
    sample_left: queries.map(sample_size).max() else 0,
    unsieved: List.filled_by(queries.size, at => Size(at)),
  }
}

// A longer list needs a larger sample to set a useful bar. A huge fragment is never sieved.
fn sample_size(query: Query) -> Int {
  if query.fragment.size > band_sieve.most_rows { return Int.max_value() }
  if query.least > 1 { 0 } else { (query.count / 24 + 1).saturating_mul(64) }
}

// Tunes that have got through a sieve are scored as soon as they fill a vector, to raise the bar.
// Others wait until there are enough to sort by length.
const small_batch = 64
const large_batch = 1024

// Only the first `size` notes are the tune's.
pub inline fn Sifter.add(edit self, id: Size, notes: [u8], size: Size) {
  if size < 2 { return }
  if @sample_left == 0 { @start_sieves() }
  @sample_left -= 1

  if size > belt.most_notes {
    for edit list in @lists { list.add(id, notes[..size], large_batch) }
    return
  }

  for at in @unsieved { @lists[at].add(id, notes[..size], large_batch) }
  if edit @belt is some(moving) {
    while not moving.has_room(size) { step(edit moving, edit @sieved, edit @lists) }
    moving.load(id, notes, size)
  }
}

fn Sifter.start_sieves(edit self) {
  var classes = List<belt.Class>()
  @unsieved.clear()
  for at, edit list in @lists {
    list.score_waiting()
    if Sieve.of(list) is some(sieve) {
      @sieved.push(Sieved { list: at, sieve })
      for interval in list.query.fragment { classes.push_unique(belt.class_of(interval)) }
    } else {
      @unsieved.push(at)
    }
  }

  if not @sieved.is_empty() { @belt = Belt.new(classes) }
}

fn step(edit moving: Belt, edit sieved: [Sieved], edit lists: [Shortlist]) {
  proved require not moving.is_stepping
  claim not moving.is_stepping

  moving.start_step()
  for edit entry in sieved {
    edit list = lists[entry.list]
    passed = match edit entry.sieve {
      :close(sieve) => sieve.step(moving.view)
      :bands(sieve) => sieve.step(moving.view, list.bar())
    }

    for k in 0..word_count {
      entry.passed[k] = (entry.passed[k] & moving.view.continuing[k]) | passed[k]
    }

    for lane in moving.ending_among(entry.passed) {
      (id, notes) = moving.tune_in(lane)
      list.add(id, notes, small_batch)
    }
  }

  moving.finish_step()
}

// Hands over each query's best tunes so far, in return for a bar. A query that came with a high bar
// has little to gain from that.
pub fn Sifter.trade(edit self, post: fn(Size, take List<Scored>) -> Int) {
  for at, edit list in @lists {
    if list.query.least == 1 { list.raise_bar(post(at, list.hand_over())) }
  }
}

// Returns a shortlist for each query.
pub fn Sifter.finish(take self) -> List<Shortlist> {
  if edit @belt is some(moving) {
    while not moving.is_empty() { step(edit moving, edit @sieved, edit @lists) }
  }

  take @lists
}
