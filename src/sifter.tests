import random
import ./melody { Pitch }
import ./model
import ./sieving { variation, wide_melody }

fn textbook_ranking(fragment: [Pitch], tunes: [List<Pitch>], count: Int) -> List<Scored> {
  all = List.filled_by(tunes.size, id => Scored { id, score: model.score(fragment, tunes[id]) })
  all.filter(tune => tune.score > 0).sorted_by(tune => -tune.score).first_items(count)
}

test "sieves leave the rankings as the textbook has them" (seed: u32) {
  var rng = random.new(seed)

  // The first fragment has close matches, the second has loose ones, and the third is too short.
  close = wide_melody(edit rng, rng.between(12, 20))
  fragments = [close, close + wide_melody(edit rng, rng.between(24, 27)), wide_melody(edit rng, 3)]
  tunes = List.filled_by(800, id => match id {
    0..=11 => copy close[2..]
    700 | 750 => wide_melody(edit rng, [300, 1100][rng.below(2)]) + close
    _ if id % 9 == 0 => variation(edit rng, close)
    else => wide_melody(edit rng, rng.below(20))
  })

  count = rng.between(1, 12)
  queries = fragments.map(fragment => Query.new(fragment, count))
  var share = Sifter.new(queries), board = queries.map(query => Shortlist.new(query))
  for id, notes in tunes {
    share.add(id, notes, notes.size)
    if id % 300 == 0 {
      for at, edit list in board {
        list.keep(share.take_news(at))
        share.raise_bar(at, list.bar())
      }
    }
  }

  expect share.lookups.map(lookup => lookup.sieve) is [some(:close(_)), some(:bands(_)), none]
  for at, list in take share.finish() {
    var merged = Shortlist.new(queries[at])
    merged.merge(list)
    expect merged.ranking() == textbook_ranking(fragments[at], tunes, count)
  }
}
