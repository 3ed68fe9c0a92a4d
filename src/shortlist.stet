// Keeps the tunes that may be among the best for one fragment, as a collection goes by.
import ./alignment { true_score }
import ./lanes
import ./melody { Interval, Pitch, intervals, intervals_of, is_playable, is_transposed }

// How many tunes to list.
pub type Count = Int where it >= 1

// A higher score comes first, and then the tune that's earlier in the collection.
spec fn outranks(scores: [Int], a: Int, b: Int) -> Bool {
  scores[a] > scores[b] or (scores[a] == scores[b] and a < b)
}

// Returns the positions of the `count` best tunes. A tune that scores 0 is never listed.
fn best_first(scores: [Int], count: Count) -> List<Size> {
  claim result.size <= count
  claim every at in result { at < scores.size and scores[at] > 0 }
  claim every later in 0..result.size {
    every earlier in 0..later { outranks(scores, result[earlier], result[later]) }
  }

  // A tune is left out only if it scores nothing, or the list is full of better ones.
  claim every other in 0..scores.size {
    if scores[other] > 0 and not result.has(other) {
      result.size == count and every at in result { outranks(scores, at, other) }
    }
  }

  var order = List.filled_by(scores.size, at => Size(at)).filter(at => scores[at] > 0)
  order.sort_by_int(at => -scores[at])
  order.truncate(count)
  order
}

// All that a search is told about a fragment. Tunes that score less than `least` aren't listed.
pub data Query { fragment: List<Interval>, count: Count, least: Int where it >= 1 = 1 }

pub fn Query.new(notes: [Pitch], count: Count) -> Query {
  // It asks about the whole fragment, and for that many of the tunes that score anything.
  claim result.fragment == intervals_of(notes) and result.count == count and result.least == 1

  Query { fragment: intervals(notes), count }
}

// Whether it asks for more than the tunes that score anything, as the demo's queries do.
pub fn Query.has_bar(self) -> Bool { @least > 1 }

pub proof fn key_never_changes_the_query(
  notes: [Pitch],
  moved: [Pitch],
  semitones: Int,
  count: Count,
) {
  require is_transposed(notes, moved, semitones)

  claim Query.new(moved, count) == Query.new(notes, count)

  // A query has only the intervals between the notes.
  melody.intervals_ignore_key(notes, moved, semitones)
}

// A tune's id says where to find it again. Ids rise in the collection's order.
pub data Scored { id: Size, score: Int }

pub spec fn ranks_above(a: Scored, b: Scored) -> Bool {
  a.score > b.score or (a.score == b.score and a.id < b.id)
}

fn Scored.is_above(self, other: Scored) -> Bool {
  claim result == ranks_above(self, other)

  (@score, other.id) > (other.score, @id)
}

// No tune with this score ranks below this, since a tie goes to the lower id, and none is higher.
fn last_with(score: Int) -> Scored { Scored { id: Size.largest(), score } }

// `start` and `end` say where its notes are in `waiting_notes`.
data Waiting { id: Size, start: Size, end: Size }

pub type Shortlist {
  pub readonly query: Query,
  cutoff: Scored,  // A tune that ranks below this can't be listed.
  waiting: List<Waiting> = [],
  waiting_notes: List<u8> = [],
  kept: List<Scored> = [],
  news: List<Scored> = [],  // These are for other lists to hear of.
}
  claim @cutoff.score >= @query.least
  claim every tune in @kept { tune.score >= @query.least }
  claim every tune in @waiting { tune.start <= tune.end <= @waiting_notes.size }

// A tune that scores less than this can't be listed.
pub fn Shortlist.bar(self) -> Int { @cutoff.score }

// `tune` is what these notes score.
pub spec fn is_scored(tune: Scored, fragment: [Interval], id: Int, notes: [u8]) -> Bool {
  tune.id == id and is_playable(notes) and tune.score == true_score(fragment, intervals_of(notes))
}

spec fn Shortlist.is_waiting(self, tune: Scored) -> Bool {
  any next in @waiting {
    is_scored(tune, @query.fragment, next.id, @waiting_notes[next.start..next.end])
  }
}

// The list has the tune, or has ruled it out. `ranking` says what that's worth.
pub spec fn Shortlist.covers(self, tune: Scored) -> Bool {
  ranks_above(@cutoff, tune) or @kept.has(tune) or @is_waiting(tune)
}

pub spec fn loses_nothing(before: Shortlist, after: Shortlist) -> Bool {
  after.query == before.query and after.bar() >= before.bar() and every tune: Scored {
    if before.covers(tune) { after.covers(tune) }
  }
}

// The bar only rises if a full list of tunes reaches it.
pub spec fn bar_is_earned(before: Shortlist, after: Shortlist) -> Bool {
  after.cutoff == before.cutoff
    or (after.kept.size == after.query.count
      and every tune in after.kept { not ranks_above(after.cutoff, tune) })
}

pub fn Shortlist.new(query: Query) -> Shortlist {
  claim result.query == query and result.bar() == query.least

  Shortlist { query, cutoff: last_with(query.least) }
}

// Tunes may come in any order. They wait until `batch_size` of them can be scored together.
pub fn Shortlist.add(edit self, id: Size, notes: [u8], batch_size: Int) {
  claim loses_nothing(old self, self) and bar_is_earned(old self, self)
  claim every tune: Scored {
    if is_scored(tune, @query.fragment, id, notes) { @covers(tune) }
  }

  @hold(id, notes)
  if @waiting.size >= batch_size { @score_waiting() }
}

fn Shortlist.hold(edit self, id: Size, notes: [u8]) {
  claim loses_nothing(old self, self) and @cutoff == old @cutoff and @kept == old @kept
  claim every tune: Scored {
    if is_scored(tune, @query.fragment, id, notes) { @covers(tune) }
  }

  start = @waiting_notes.size
  @waiting_notes.extend(notes)
  @waiting.push(Waiting { id, start, end: @waiting_notes.size })
}

pub fn Shortlist.score_waiting(edit self) {
  claim loses_nothing(old self, self) and bar_is_earned(old self, self) and @waiting.is_empty()

  var tunes = List<[u8]>()
  for tune in @waiting { tunes.push(@waiting_notes[tune.start..tune.end]) }

  scores = lanes.scores(@query.fragment, tunes)
  scored = List.filled_by(scores.size, at => Scored { id: @waiting[at].id, score: scores[at] })

  @waiting.clear()
  @waiting_notes.clear()
  @keep(scored)
  for tune in scored {
    if not @cutoff.is_above(tune) { @news.push(tune) }
  }
}

pub fn Shortlist.keep(edit self, tunes: [Scored]) {
  claim loses_nothing(old self, self) and bar_is_earned(old self, self)
  claim every tune in tunes { @covers(tune) }
  claim @waiting == old @waiting

  before = @kept.size
  for tune in tunes {
    if not @cutoff.is_above(tune) { @kept.push(tune) }
  }

  // A long list is left to grow by an eighth, so that it isn't sorted again for every batch.
  if @kept.size > before and @kept.size - @query.count >= @query.count / 8 { @keep_best() }
}

// Returns the tunes that have made the list since the last call. The list keeps them too.
pub fn Shortlist.take_news(edit self) -> List<Scored> {
  claim loses_nothing(old self, self) and @bar() == (old self).bar()

  replace(edit @news, [])
}

// Takes on another list's bar. If the tunes that set it never arrive, `ranking` panics.
pub fn Shortlist.raise_bar(edit self, bar: Int) {
  claim loses_nothing(old self, self) and @bar() == max((old self).bar(), bar)

  if bar > @cutoff.score {
    @cutoff = last_with(bar)
    @kept.retain(tune => tune.score >= bar)
  }
}

spec fn is_in_order(tunes: [Scored]) -> Bool {
  every later in 0..tunes.size {
    every earlier in 0..later { not ranks_above(tunes[later], tunes[earlier]) }
  }
}

fn Shortlist.keep_best(edit self) {
  claim loses_nothing(old self, self) and bar_is_earned(old self, self)
  claim @waiting == old @waiting
  claim @kept.size <= @query.count and is_in_order(@kept)
  claim every tune in @kept { (old @kept).has(tune) }

  @kept = best_of(replace(edit @kept, []), @query.count)
  if @kept.get(@query.count - 1) is some(last) and last.is_above(@cutoff) { @cutoff = last }
}

fn best_of(take tunes: List<Scored>, count: Count) -> List<Scored> {
  proved require every tune in tunes { tune.score > 0 }
  claim result.size <= count and is_in_order(result)
  claim every tune in result { (old tunes).has(tune) }
  claim every tune in old tunes {
    result.has(tune) or (result.size == count and ranks_above(result[count - 1], tune))
  }

  tunes.sort_by(tune => tune.id)
  order = best_first(tunes.map(tune => tune.score), count)
  order.map(at => tunes[at])
}

// Takes over what was kept from another part of the collection.
pub fn Shortlist.merge(edit self, other: Shortlist) {
  require other.query == @query
  claim loses_nothing(old self, self) and loses_nothing(other, self)
  claim @bar() == max((old self).bar(), other.bar())

  if other.cutoff.is_above(@cutoff) { @cutoff = other.cutoff }
  @kept.extend(other.kept)
  for next in other.waiting { @hold(next.id, other.waiting_notes[next.start..next.end]) }
}

// The best comes first, no tune is there twice, and there are no more than the query asks for.
pub spec fn is_ranking(tunes: [Scored], query: Query) -> Bool {
  tunes.size <= query.count
    and (every tune in tunes { tune.score >= query.least })
    and every k in 1..tunes.size { ranks_above(tunes[k - 1], tunes[k]) }
}

// A tune is left out only if it scores too little, or the ranking is full of better ones.
pub spec fn accounts_for(ranking: [Scored], query: Query, tune: Scored) -> Bool {
  ranking.has(tune)
    or tune.score < query.least
    or (ranking.size == query.count and every listed in ranking { ranks_above(listed, tune) })
}

pub spec fn accounts_for_all(ranking: [Scored], list: Shortlist) -> Bool {
  every tune: Scored {
    if list.covers(tune) { accounts_for(ranking, list.query, tune) }
  }
}

// Returns the best tunes, best first.
pub fn Shortlist.ranking(edit self) -> List<Scored> {
  claim is_ranking(result, old @query)
  claim accounts_for_all(result, old self)

  @score_waiting()
  @keep_best()

  // These can only fail if tunes are lost or repeated on their way between lists.
  is_filled = @kept.get(@query.count - 1) == @cutoff
  if not is_filled and @cutoff != last_with(@query.least) { panic("too few tunes reach the bar") }
  for k in 1..@kept.size {
    if @kept[k] == @kept[k - 1] { panic("a tune is listed twice") }
  }

  @kept
}

// Two rankings that each account for the other's tunes are the same. So it can't matter in what
// order the tunes arrived, or on which core.
pub proof fn only_one_ranking(a: [Scored], b: [Scored], query: Query) {
  require is_ranking(a, query), is_ranking(b, query)
  require every tune in b { accounts_for(a, query, tune) }
  require every tune in a { accounts_for(b, query, tune) }

  claim a == b

  ranking_is_strict(a, query)
  ranking_is_strict(b, query)
}

spec fn is_strict(tunes: [Scored]) -> Bool {
  every later in 0..tunes.size {
    every earlier in 0..later { ranks_above(tunes[earlier], tunes[later]) }
  }
}

proof fn ranking_is_strict(tunes: [Scored], query: Query) {
  require is_ranking(tunes, query)

  claim is_strict(tunes)

  if tunes.size > 0 { ranking_is_strict(tunes[..tunes.size - 1], query) }
}
