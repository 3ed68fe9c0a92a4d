// The words in which a core claims to lose none of the tunes that it's given.
part of search

// A tune as its source passed it on.
spec data Given { id: Int, notes: List<u8> }

spec fn is_among(given: [Given], fragment: [Interval], tune: Scored) -> Bool {
  any each in given { is_scored(tune, fragment, each.id, each.notes) }
}

spec fn covers_all(share: Sifter, given: [Given]) -> Bool {
  every at, query in share.queries() {
    every tune: Scored {
      if is_among(given, query.fragment, tune) { share.covers(at, tune) }
    }
  }
}

inline fn record(edit given: ProofOnly<List<Given>>, id: Size, notes: [u8]) {
  given = proof_only(given + [Given { id, notes }])
}

spec fn was_given(fragment: [Interval], tune: Scored) -> Bool {
  any sift_part returned given { is_among(given, fragment, tune) }
}
