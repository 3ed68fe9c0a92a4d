// Ranks a collection's tunes by how well a fragment matches them.
import parallel
import ./alignment { Alignment, earned, is_passage }
import ./collection { Tune }
import ./lanes { Scorer }
import ./melody { Interval, Pitch, intervals, is_transposed }

// How many tunes to list.
pub type Count = Int where it >= 1

// A higher score comes first, and then the tune that's earlier in the collection.
spec fn outranks(scores: [Int], a: Int, b: Int) -> Bool {
  scores[a] > scores[b] or (scores[a] == scores[b] and a < b)
}

// Returns the positions of the `count` best tunes. A tune that scores 0 is never listed.
fn best_first(scores: [Int], count: Count) -> List<Size> {
  claim result.size <= count
  claim every at in result { at < scores.size and scores[at] > 0 }
  claim every k in 1..result.size { outranks(scores, result[k - 1], result[k]) }

  // A tune is left out only if it scores nothing, or the list is full of better ones.
  claim every other in 0..scores.size {
    if scores[other] > 0 and not result.has(other) {
      result.size == count and every at in result { outranks(scores, at, other) }
    }
  }

  var order = List.filled_by(scores.size, at => Size(at)).filter(at => scores[at] > 0)
  order.sort_by_int(at => -scores[at])
  order.truncate(count)
  order
}

// `tune` is a position in the collection.
pub data Match { tune: Size, alignment: Alignment }

pub type Index { pub readonly tunes: List<Tune>, scorer: Scorer }

pub fn Index.new(take tunes: List<Tune>) -> Index {
  scorer = Scorer.new(parallel.map(tunes, tune => intervals(tune.notes)))
  Index { tunes, scorer }
}

// Returns the `count` tunes that are most like the fragment, best first.
pub fn Index.search(self, fragment: [Pitch], count: Count) -> List<Match> {
  claim every found in result {
    found.tune < @tunes.size
      and is_best_passage(intervals(fragment), intervals(@tunes[found.tune].notes), found.alignment)
  }

  @search_intervals(intervals(fragment), count)
}

spec fn is_best_passage(fragment: [Interval], tune: [Interval], found: Alignment) -> Bool {
  is_passage(fragment, tune, found.passage)
    and earned(fragment, tune, found.passage) == found.score
    and found.score == alignment.score(fragment, tune)
}

fn Index.search_intervals(self, fragment: [Interval], count: Count) -> List<Match> {
  scores = @scorer.scores(fragment)
  parallel.map(best_first(scores, count), tune => {
    found = alignment.align(fragment, intervals(@tunes[tune].notes))
    if found.score != scores[tune] { panic("the vector score isn't the plain one") }
    Match { tune, alignment: found }
  })
}

pub proof fn key_never_changes_the_ranking(
  index: Index,
  fragment: [Pitch],
  moved: [Pitch],
  semitones: Int,
  count: Count,
) {
  require is_transposed(fragment, moved, semitones)

  claim index.search(moved, count) == index.search(fragment, count)

  melody.intervals_ignore_key(fragment, moved, semitones)
}
