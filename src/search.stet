// Ranks a collection's tunes by how well each of some fragments matches them.
//
// The collection is never in memory at once. Each core takes a part at a time, and keeps only the
// ids of its best tunes. The few that end up listed are fetched again.
import cores
import parallel
import ./alignment { Alignment, is_best_passage, is_shown }
import ./collection { Tune }
import ./melody { Interval, intervals, intervals_of }
import ./passage
import ./shortlist { Query, Scored, Shortlist, is_ranking }
import ./sifter { Sifter }
import ./source { Source }

// What the cores share: the parts that are left, and the best tunes so far for each query.
type SharedBoard { part_count: Size, parts_taken: Size = 0, lists: List<Shortlist> }

fn SharedBoard.next_part(edit self) -> Size? {
  if @parts_taken >= @part_count { return none }
  @parts_taken += 1
  @parts_taken - 1
}

// Takes a core's best tunes for one query, and returns the bar that all of theirs have set.
fn SharedBoard.post(edit self, query: Size, take tunes: List<Scored>) -> Int {
  claim @lists.size == old @lists.size
  claim every at, list in @lists { shortlist.loses_nothing((old @lists)[at], list) }
  claim every tune in tunes { @lists[query].covers(tune) }
  claim result == @lists[query].bar()

  @lists[query].keep(tunes)
  @lists[query].bar()
}

fn SharedBoard.take_lists(edit self) -> List<Shortlist> { replace(edit @lists, []) }

locked port Board = SharedBoard { next_part, post, take_lists }

// One core's share of a search. It returns what it hasn't posted for each query.
fn search_parts(tunes: Source, queries: [Query]) -> List<Shortlist> {
  var share = Sifter.new(queries), buffers = source.Buffers {}
  while Board.next_part() is some(number) {
    tunes.each_in_part(number, edit buffers, (id, notes, size) => share.add(id, notes, size))
    share.trade((query, best) => Board.post(query, best))
  }

  share.finish()
}

fn shortlists(tunes: Source, queries: [Query]) -> List<Shortlist> {
  part_count = tunes.part_count()
  with Board = SharedBoard { part_count, lists: queries.map(query => Shortlist.new(query)) } {
    shares: List<List<Shortlist>> = if part_count <= 1 {
      [search_parts(tunes, queries)]
    } else {
      cores.map(List.filled(min(cores.count(), part_count), 0), _ => search_parts(tunes, queries))
    }

    var merged = Board.take_lists()
    for share in shares {
      for at, list in share { merged[at].merge(list) }
    }

    merged
  }
}

pub data Match { id: Size, tune: Tune, alignment: Alignment }

// The passage is one of the tune's, it earns the score, and the score is the plain alignment's.
pub spec fn Match.is_right(self, fragment: [Interval]) -> Bool {
  is_best_passage(fragment, intervals_of(@tune.notes), @alignment)
    and is_shown(fragment, intervals_of(@tune.notes), @alignment)
}

fn Match.new(fragment: [Interval], id: Size, tune: Tune) -> Match {
  claim result.is_right(fragment) and result.id == id

  theirs = intervals(tune.notes)
  found = passage.align(fragment, theirs)
  proof alignment.shown_is_best(fragment, theirs, found)
  Match { id, tune, alignment: found }
}

spec fn Match.scored(self) -> Scored { Scored { id: @id, score: @alignment.score } }

pub spec fn are_right(lists: [List<Match>], queries: [Query]) -> Bool {
  lists.size == queries.size and every at, matches in lists {
    is_ranking(matches.map(found => found.scored()), queries[at])
      and every found in matches { found.is_right(queries[at].fragment) }
  }
}

// Returns the tunes that are most like each query's fragment, best first.
pub fn run(tunes: Source, queries: [Query]) -> List<List<Match>> {
  claim if succeeds { are_right(result, queries) }

  var rankings = List<List<Scored>>()
  listed = tunes.fail_if_changed(() => {
    rankings = rank(shortlists(tunes, queries), queries)
    rankings.map(ranking => tunes.fetch(ranking.map(scored => scored.id)))
  })

  parallel.filled_by(queries.size, at => matches_for(queries[at], rankings[at], listed[at]))
}

fn rank(take lists: List<Shortlist>, queries: [Query]) -> List<List<Scored>> {
  require lists.size == queries.size, every at, list in lists { list.query == queries[at] }
  claim result.size == queries.size
  claim every at, ranking in result { is_ranking(ranking, queries[at]) }

  var rankings = List.filled(queries.size, List<Scored>())
  parallel.each_index(lists.size, at => {
    invariant every done in 0..at { is_ranking(rankings[done], queries[done]) }
    invariant every next in at..lists.size { lists[next].query == queries[next] }

    rankings[at] = lists[at].ranking()
  })

  rankings
}

// `tunes` are the ranked ones, which have been fetched again.
fn matches_for(query: Query, ranking: [Scored], tunes: [Tune]) -> List<Match> {
  claim result.map(found => found.scored()) == ranking
  claim every found in result { found.is_right(query.fragment) }

  parallel.filled_by(ranking.size, at => {
    found = Match.new(query.fragment, ranking[at].id, tunes[at])
    if found.alignment.score != ranking[at].score { panic("a tune scores differently by itself") }
    found
  })
}

pub fn run_invented(seed: Int, tune_count: Size, queries: [Query]) -> List<List<Match>> {
  claim are_right(result, queries)

  run(:invented(seed, tune_count), queries) catch _ { panic("invented tunes aren't read") }
}
