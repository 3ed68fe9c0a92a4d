// Keeps the tunes that may be among the best for one fragment, as a collection goes by.
import ./lanes
import ./melody { Interval, Pitch, intervals, is_transposed }

// How many tunes to list.
pub type Count = Int where it >= 1

// A higher score comes first, and then the tune that's earlier in the collection.
spec fn outranks(scores: [Int], a: Int, b: Int) -> Bool {
  scores[a] > scores[b] or (scores[a] == scores[b] and a < b)
}

// Returns the positions of the `count` best tunes. A tune that scores 0 is never listed.
fn best_first(scores: [Int], count: Count) -> List<Size> {
  claim result.size <= count
  claim every at in result { at < scores.size and scores[at] > 0 }
  claim every k in 1..result.size { outranks(scores, result[k - 1], result[k]) }

  // A tune is left out only if it scores nothing, or the list is full of better ones.
  claim every other in 0..scores.size {
    if scores[other] > 0 and not result.has(other) {
      result.size == count and every at in result { outranks(scores, at, other) }
    }
  }

  var order = List.filled_by(scores.size, at => Size(at)).filter(at => scores[at] > 0)
  order.sort_by_int(at => -scores[at])
  order.truncate(count)
  order
}

// All that a search is told about a fragment. Tunes that score less than `least` aren't listed.
pub data Query { fragment: List<Interval>, count: Count, least: Int where it >= 1 = 1 }

pub fn Query.new(notes: [Pitch], count: Count) -> Query {
  Query { fragment: intervals(notes), count }
}

pub proof fn key_never_changes_the_query(
  notes: [Pitch],
  moved: [Pitch],
  semitones: Int,
  count: Count,
) {
  require is_transposed(notes, moved, semitones)

  claim Query.new(moved, count) == Query.new(notes, count)

  // A query has only the intervals between the notes.
  melody.intervals_ignore_key(notes, moved, semitones)
}

// A tune's id says where to find it again. Ids rise in the collection's order.
pub data Scored { id: Size, score: Int }

data Waiting { id: Size, size: Size }

pub type Shortlist {
  pub readonly query: Query,
  pub readonly bar: Int,  // A tune that scores less than this can't be listed.
  waiting: List<Waiting> = [],
  waiting_notes: List<u8> = [],  // These are the waiting tunes' notes, one tune after another.
  kept: List<Scored> = [],
}

pub fn Shortlist.new(query: Query) -> Shortlist { Shortlist { query, bar: query.least } }

// Tunes may come in any order. They wait until `batch_size` of them can be scored together.
pub fn Shortlist.add(edit self, id: Size, notes: [u8], batch_size: Int) {
  @waiting.push(Waiting { id, size: notes.size })
  @waiting_notes.extend(notes)
  if @waiting.size >= batch_size { @score_waiting() }
}

pub fn Shortlist.score_waiting(edit self) {
  var tunes = List<[u8]>(), start = 0
  for tune in @waiting {
    tunes.push(@waiting_notes[start..start + tune.size])
    start += tune.size
  }

  scores = lanes.scores(@query.fragment, tunes)
  @keep(List.filled_by(scores.size, at => Scored { id: @waiting[at].id, score: scores[at] }))
  @waiting.clear()
  @waiting_notes.clear()
}

pub fn Shortlist.keep(edit self, tunes: [Scored]) {
  before = @kept.size
  for tune in tunes {
    if tune.score >= @bar { @kept.push(tune) }
  }

  // A long list is left to grow by an eighth, so that it isn't sorted again for every batch.
  if @kept.size > before and @kept.size - @query.count >= @query.count / 8 { @keep_best() }
}

// Gives up the tunes that it has kept to another list, which returns its own bar.
pub fn Shortlist.trade(edit self, post: fn([Scored]) -> Int) {
  @bar = max(@bar, post(@kept))
  @kept.clear()
}

fn Shortlist.keep_best(edit self) {
  @kept.sort_by(tune => tune.id)
  @kept = best_first(@kept.map(tune => tune.score), @query.count).map(at => @kept[at])
  if @kept.get(@query.count - 1) is some(last) { @bar = max(@bar, last.score) }
}

// Takes over what was kept from another part of the collection.
pub fn Shortlist.merge(edit self, take other: Shortlist) {
  @bar = max(@bar, other.bar)
  @kept.append(take other.kept)
  @waiting.append(take other.waiting)
  @waiting_notes.append(take other.waiting_notes)
}

// Returns the best tunes, best first.
pub fn Shortlist.ranking(edit self) -> List<Scored> {
  @score_waiting()
  @keep_best()
  @kept
}
