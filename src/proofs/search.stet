// The words in which a core claims to lose none of the tunes that it's given.
part of search

spec fn Share.took(self, number: Int) -> Bool {
  any taken in @parts { taken == number }
}

spec fn Share.covers_its_parts(self, tunes: Source, contents: Contents) -> Bool {
  every tune: Entry {
    if contents.has(tune.id, tune.notes) and @took(tunes.part_with(tune.id)) {
      every list in @lists { list.covers(scored_for(list.query, tune)) }
    }
  }
}

spec fn covers_all(list: Shortlist, contents: Contents) -> Bool {
  every tune: Entry {
    if contents.has(tune.id, tune.notes) { list.covers(scored_for(list.query, tune)) }
  }
}

proof fn shares_cover_all(
  tunes: Source,
  contents: Contents,
  part_count: Size,
  shares: [Share],
  lists: [Shortlist],
) {
  require every tune: Entry {
    if contents.has(tune.id, tune.notes) { 0 <= tunes.part_with(tune.id) < part_count }
  }

  require every number in 0..part_count {
    any share in shares { share.took(number) }
  }

  require every share in shares {
    share.covers_its_parts(tunes, contents)
      and share.lists.size == lists.size
      and are_merged_into(share.lists, lists)
  }

  claim every list in lists { covers_all(list, contents) }
}

spec fn Winners.are_best_of(self, query: Query, contents: Contents) -> Bool {
  @tunes.size == @ranking.size
    and (every at, tune in @tunes { contents.has(@ranking[at].id, tune.notes) })
    and misses_none(@ranking, query, contents)
}

// A match's score is the one that its tune has in the collection, so any best list accounts for it.
proof fn matches_are_accounted_for(
  listed: [Match],
  others: [Match],
  query: Query,
  contents: Contents,
) {
  require is_best_of(listed, query, contents)
  require answers(others, query), is_best_of(others, query, contents)

  claim every other in others {
    accounts_for(listed.map(found => found.scored()), query, other.scored())
  } by {
    prove other.scored() == scored_for(query, Entry { id: other.id, notes: other.tune.notes })
  }
}

proof fn only_one_is_best(first: [Match], second: [Match], query: Query, contents: Contents) {
  require answers(first, query), is_best_of(first, query, contents)
  require answers(second, query), is_best_of(second, query, contents)

  claim are_alike(first, second)

  // Neither list has left out a better tune that's on the other.
  matches_are_accounted_for(first, second, query, contents)
  matches_are_accounted_for(second, first, query, contents)  // And the other way around.
  shortlist.only_one_ranking(
    first.map(found => found.scored()),
    second.map(found => found.scored()),
    query,
  )

  prove every at, a in first { a.tune.notes == second[at].tune.notes } by {
    source.id_has_one_tune(contents, a.id, a.tune.notes, second[at].tune.notes)
  }

  prove every at, a in first { a.alignment == second[at].alignment } by {
    alignment.only_one_is_shown(
      query.fragment,
      intervals_of(a.tune.notes),
      a.alignment,
      second[at].alignment,
    )
  }
}
