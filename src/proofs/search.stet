// The words in which a core claims to lose none of the tunes that it's given.
part of search

spec fn covers(list: Shortlist, tune: Entry) -> Bool {
  every scored: Scored {
    if is_scored(scored, list.query.fragment, tune.id, tune.notes) { list.covers(scored) }
  }
}

spec fn Share.covers_its_parts(self, tunes: Source, contents: Contents) -> Bool {
  every tune: Entry {
    if contents.has(tune.id, tune.notes)
        and (any number in @parts { number == tunes.part_with(tune.id) }) {
      every list in @lists { covers(list, tune) }
    }
  }
}
