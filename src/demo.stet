// Looks up the invented fragments, and says where each one's own tune came in the ranking.
import parallel
import ./invent
import ./melody
import ./misremember { Fragment, Slip }
import ./passage
import ./report
import ./search { Match }
import ./shortlist { Query }

const list_size = 5

fn describe(number: Int, fragment: Fragment) -> Text {
  direction = if fragment.semitones > 0 { "up" } else { "down" }
  distance = fragment.semitones.abs().with_noun("semitone", "semitones")
  slips = Slip.all
    .filter(kind => fragment.slips.has(kind))
    .map(kind => fragment.slips.count(slip => slip == kind).with_noun(kind.noun, "{kind.noun}s"))
    .join(", ")
  """
    Fragment {number}: {melody.format(fragment.notes)}
    It's from {fragment.tune.title}, {direction} {distance}, with {slips}.

    """
}

// The demo shows the best tune, and the place of the fragment's own. A tune that scores less than
// that one can't change either, and it's much quicker to leave those off the list.
fn query_for(fragment: Fragment) -> Query {
  claim result.fragment == melody.intervals_of(fragment.notes)

  query = Query.new(fragment.notes, list_size)
  own_score = passage.align(query.fragment, melody.intervals(fragment.tune.notes)).score
  Query { ..query, least: max(own_score, 1) }
}

pub fn run(seed: Int, tune_count: Size = invent.tune_count) -> Text {
  fragments = misremember.fragments(seed, tune_count)
  queries = parallel.map(fragments, query_for)
  summarize(fragments, search.run_invented(seed, tune_count, queries))
}

fn summarize(fragments: [Fragment], lists: [List<Match>]) -> Text {
  proved require lists.size == fragments.size and every at, matches in lists {
    every found in matches { found.is_right(melody.intervals_of(fragments[at].notes)) }
  }

  var out = "", first_count = 0, listed_count = 0
  for at, fragment in fragments {
    out.add(describe(at + 1, fragment))
    matches = lists[at]
    place = matches.find_where(found => found.id == fragment.source)
    first_count += Int(place == 0)
    listed_count += Int(place is not none)
    out.add(
      if place is some(k) {
        "That tune is number {k + 1} on the list.\n"
      } else {
        "That tune isn't listed.\n"
      }
    )

    if matches.first() is some(best) {
      out.add("\n" + report.describe(1, fragment.notes, best.tune, best.alignment))
    }

    out.add("\n")
  }

  out.add("Of {fragments.size} fragments, {first_count} put their own tune first")
  out.add(", and {listed_count} had it in the top {list_size}.\n")
  out
}
