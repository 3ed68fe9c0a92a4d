// Ranks a collection's tunes by how well each of some fragments matches them.
//
// The collection is never in memory at once. Each core takes a part at a time, and keeps only the
// ids of its best tunes. The few that end up listed are fetched again.
part proofs/search

import cores
import parallel
import ./alignment { Alignment, is_best_passage, is_shown, true_score }
import ./collection { Tune }
import ./melody { Interval, Pitch, intervals, intervals_of, is_transposed }
import ./passage
import ./shortlist {
  Query, Scored, Shortlist, accounts_for, accounts_for_all, is_ranking, loses_nothing,
}
import ./sifter { Sifter }
import ./source { Contents, Entry, Source }

// What the cores share: the parts that are left, and the best tunes so far for each query. Those
// only set the bar. Each core keeps its own tunes, so none can be lost on its way through here.
type SharedBoard { part_count: Size, parts_taken: Size = 0, lists: List<Shortlist> }

fn SharedBoard.new(part_count: Size, queries: [Query]) -> SharedBoard {
  claim result.part_count == part_count and result.parts_taken == 0

  SharedBoard { part_count, lists: queries.map(query => Shortlist.new(query)) }
}

fn SharedBoard.next_part(edit self) -> Size? {
  // Each part is given out once, and none is left over.
  claim if result is some(number) {
    number == old @parts_taken and @parts_taken == number + 1
  } else {
    @parts_taken == old @parts_taken and @parts_taken >= @part_count
  }

  if @parts_taken >= @part_count { return none }
  @parts_taken += 1
  @parts_taken - 1
}

// Takes a core's best tunes for one query, and returns the bar that all of theirs have set.
fn SharedBoard.post(edit self, query: Size, take tunes: List<Scored>) -> Int {
  claim @lists.size == old @lists.size
  claim every at, list in @lists { loses_nothing((old @lists)[at], list) }
  claim every tune in tunes { @lists[query].covers(tune) }
  claim result == @lists[query].bar()

  @lists[query].keep(tunes)
  @lists[query].bar()
}

locked port Board = SharedBoard { next_part, post }

// Posts each query's latest good tunes, in return for a bar. A query that came with a high bar has
// little to gain from that.
fn trade(edit share: Sifter, queries: [Query]) {
  claim sifter.loses_nothing(old share, share)

  for at, query in queries {
    if not query.has_bar() { share.raise_bar(at, Board.post(at, share.take_news(at))) }
  }
}

// What one core has done: the parts that it took, and a shortlist of their tunes for each query.
data Share { parts: List<Size>, lists: List<Shortlist> }

fn search_parts(tunes: Source, queries: [Query]) -> Share {
  claim if succeeds { last Board.next_part returned none }
  claim if succeeds {
    every Board.next_part returned taken {
      if taken is some(number) { result.parts.has(number) }
    }
  }

  claim if succeeds { result.lists.map(list => list.query) == queries }
  claim every contents: Contents {
    if succeeds and tunes.holds(contents) { result.covers_its_parts(tunes, contents) }
  }

  var share = Sifter.new(queries), buffers = source.Buffers {}, parts = List<Size>()
  while Board.next_part() is some(number) {
    invariant share.queries() == queries
    invariant every contents: Contents {
      if tunes.holds(contents) { tunes.has_shown(share, contents, parts) }
    }

    tunes.each_in_part(number, edit buffers, edit share)
    parts.push(number)
    trade(edit share, queries)
  }

  Share { parts, lists: share.finish() }
}

fn shortlists(tunes: Source, queries: [Query]) -> List<Shortlist> {
  claim before SharedBoard.new(count, _) { count == tunes.part_count() }
  claim if succeeds { result.map(list => list.query) == queries }
  claim every contents: Contents {
    if succeeds and tunes.holds(contents) {
      every list in result { covers_all(list, contents) }
    }
  }

  part_count = tunes.part_count()
  with Board = SharedBoard.new(part_count, queries) {
    shares: List<Share> = if part_count <= 1 {
      [search_parts(tunes, queries)]
    } else {
      cores.map(List.filled(min(cores.count(), part_count), 0), _ => search_parts(tunes, queries))
    }

    prove every search_parts returned share {
      every contents: Contents {
        not tunes.holds(contents) or share.covers_its_parts(tunes, contents)
      }
    }

    prove every contents: Contents {
      if tunes.holds(contents) {
        every share in shares { share.covers_its_parts(tunes, contents) }
      }
    }

    prove every share in shares { share.lists.size == queries.size }

    // A proof can't follow the board from one core's call to another's, so this is checked.
    if not have_every_part(shares, part_count) { panic("a part of the collection wasn't searched") }

    lists = merged(queries, shares)
    prove every contents: Contents {
      if tunes.holds(contents) {
        every list in lists { covers_all(list, contents) }
      }
    } by {
      shares_cover_all(tunes, contents, part_count, shares, lists)
    }

    lists
  }
}

fn have_every_part(shares: [Share], part_count: Size) -> Bool {
  claim result == every number in 0..part_count {
    any share in shares { share.took(number) }
  }

  var is_taken = List.filled(part_count, false)
  for done, share in shares {
    invariant every number in 0..part_count {
      is_taken[number] == any earlier in shares[..done] { earlier.took(number) }
    }

    for number in share.parts { is_taken[number] = true }
  }

  not is_taken.has(false)
}

spec fn are_merged_into(lists: [Shortlist], whole: [Shortlist]) -> Bool {
  lists.size <= whole.size and every at, list in lists { loses_nothing(list, whole[at]) }
}

fn merged(queries: [Query], shares: [Share]) -> List<Shortlist> {
  claim result.map(list => list.query) == queries
  claim every share in shares { are_merged_into(share.lists, result) }

  var lists = queries.map(query => Shortlist.new(query))
  for share in shares {
    for at, list in share.lists { lists[at].merge(list) }
  }

  lists
}

pub data Match { id: Size, tune: Tune, alignment: Alignment }

// The passage is one of the tune's, it earns the score, and the score is the plain alignment's.
pub spec fn Match.is_right(self, fragment: [Interval]) -> Bool {
  is_best_passage(fragment, intervals_of(@tune.notes), @alignment)
    and is_shown(fragment, intervals_of(@tune.notes), @alignment)
}

fn Match.new(fragment: [Interval], id: Size, tune: Tune) -> Match {
  claim result.is_right(fragment) and result.id == id and result.tune == tune

  theirs = intervals(tune.notes)
  found = passage.align(fragment, theirs)
  proof alignment.shown_is_best(fragment, theirs, found)
  Match { id, tune, alignment: found }
}

fn Match.scored(self) -> Scored { Scored { id: @id, score: @alignment.score } }

pub spec fn answers(matches: [Match], query: Query) -> Bool {
  is_ranking(matches.map(found => found.scored()), query)
    and every found in matches { found.is_right(query.fragment) }
}

pub spec fn are_right(lists: [List<Match>], queries: [Query]) -> Bool {
  lists.size == queries.size and every at, matches in lists { answers(matches, queries[at]) }
}

// Each match is one of the collection's tunes, and no better one is left out.
pub spec fn is_best_of(matches: [Match], query: Query, contents: Contents) -> Bool {
  opaque

  (every found in matches { contents.has(found.id, found.tune.notes) })
    and misses_none(matches.map(found => found.scored()), query, contents)
}

spec fn misses_none(ranking: [Scored], query: Query, contents: Contents) -> Bool {
  opaque

  every tune: Entry {
    if contents.has(tune.id, tune.notes) { accounts_for(ranking, query, scored_for(query, tune)) }
  }
}

spec fn scored_for(query: Query, tune: Entry) -> Scored {
  Scored { id: tune.id, score: true_score(query.fragment, intervals_of(tune.notes)) }
}

pub spec fn are_best_of(lists: [List<Match>], queries: [Query], contents: Contents) -> Bool {
  lists.size == queries.size
    and every at, matches in lists { is_best_of(matches, queries[at], contents) }
}

pub spec fn are_alike(first: [Match], second: [Match]) -> Bool {
  first.size == second.size and every at, a in first {
    b = second[at]
    a.id == b.id and a.tune.notes == b.tune.notes and a.alignment == b.alignment
  }
}

// `first` and `second` are what two searches return for a fragment, in two keys.
pub proof fn key_never_changes_the_list(
  notes: [Pitch],
  moved: [Pitch],
  semitones: Int,
  count: shortlist.Count,
  first: [Match],
  second: [Match],
  contents: Contents,
) {
  require is_transposed(notes, moved, semitones)
  require answers(first, Query.new(notes, count)), answers(second, Query.new(moved, count))

  // A tune that's on both lists has the same score and passage.
  claim every a in first {
    every b in second {
      if a.tune == b.tune { a.alignment == b.alignment }
    }
  } by {
    alignment.only_one_is_shown(
      intervals_of(notes),
      intervals_of(a.tune.notes),
      a.alignment,
      b.alignment,
    )
  }

  // If they searched the same collection, they list the same tunes in the same order.
  claim if is_best_of(first, Query.new(notes, count), contents)
      and is_best_of(second, Query.new(moved, count), contents) {
    are_alike(first, second)
  } by {
    only_one_is_best(first, second, Query.new(notes, count), contents)
  }

  // Both searches were asked the same thing.
  shortlist.key_never_changes_the_query(notes, moved, semitones, count)
}

// Returns the tunes that are most like each query's fragment, best first.
pub fn run(tunes: Source, queries: [Query]) -> List<List<Match>> {
  claim if succeeds { are_right(result, queries) }

  claim every contents: Contents {
    if succeeds and tunes.holds(contents) { are_best_of(result, queries, contents) }
  }

  best = tunes.fail_if_changed(() => winners(tunes, queries))
  lists = parallel.filled_by(
    queries.size,
    at => matches_for(queries[at], best[at].ranking, best[at].tunes),
  )
  for at, matches in lists {
    if matches.map(found => found.scored()) != best[at].ranking {
      // A file can change and still keep its size and time.
      if tunes.can_change() { fail source.Unreadable {} }
      panic("a tune scores differently by itself")
    }
  }

  lists
}

// One query's ranking, and its tunes, which have been fetched again.
data Winners { ranking: List<Scored>, tunes: List<Tune> }

fn winners(tunes: Source, queries: [Query]) -> List<Winners> {
  claim if succeeds {
    result.size == queries.size
      and every at, best in result { is_ranking(best.ranking, queries[at]) }
  }

  claim every contents: Contents {
    if succeeds and tunes.holds(contents) {
      every at, best in result { best.are_best_of(queries[at], contents) }
    }
  }

  rankings = rank(shortlists(tunes, queries), queries)
  var all = List<Winners>()
  for done, ranking in rankings {
    invariant all.size == done and every at, best in all { best.ranking == rankings[at] }

    all.push(Winners { ranking, tunes: tunes.fetch(ranking.map(scored => scored.id)) })
  }

  all
}

fn rank(take lists: List<Shortlist>, queries: [Query]) -> List<List<Scored>> {
  require lists.size == queries.size, every at, list in lists { list.query == queries[at] }
  claim result.size == queries.size
  claim every at, ranking in result { is_ranking(ranking, queries[at]) }
  claim every at, ranking in result { accounts_for_all(ranking, (old lists)[at]) }

  var rankings = List.filled(queries.size, List<Scored>())
  parallel.each_index(lists.size, at => { rankings[at] = lists[at].ranking() })

  rankings
}

fn matches_for(query: Query, ranking: [Scored], tunes: [Tune]) -> List<Match> {
  claim every found in result { found.is_right(query.fragment) }
  claim result.size == ranking.size and every at, found in result { tunes.get(at) == found.tune }

  parallel.filled_by(ranking.size, at => Match.new(query.fragment, ranking[at].id, tunes[at]))
}

pub fn run_invented(seed: Int, tune_count: Size, queries: [Query]) -> List<List<Match>> {
  claim are_right(result, queries)
  claim every contents: Contents {
    if Source.invented(seed, tune_count).holds(contents) { are_best_of(result, queries, contents) }
  }

  run(:invented(seed, tune_count), queries) catch _ { panic("invented tunes aren't read") }
}
