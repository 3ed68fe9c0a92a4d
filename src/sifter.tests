import random
import ./melody { Pitch }
import ./model
import ./shortlist { Scored }
import ./sieving { variation, wide_melody }

fn textbook_ranking(fragment: [Pitch], tunes: [List<Pitch>], count: Int) -> List<Scored> {
  all = List.filled_by(tunes.size, id => Scored { id, score: model.score(fragment, tunes[id]) })
  all.filter(tune => tune.score > 0).sorted_by(tune => -tune.score).first_items(count)
}

test "sieves leave the rankings as the textbook has them" (seed: u32) {
  var rng = random.new(seed)
  fragments = [wide_melody(edit rng, rng.between(12, 20)), wide_melody(edit rng, 3)]
  tunes = List.filled_by(800, id => match id {
    700 | 750 => wide_melody(edit rng, [300, 1100][rng.below(2)]) + fragments[0]
    _ if id % 5 == 0 => variation(edit rng, fragments[0])
    else => wide_melody(edit rng, rng.below(20))
  })

  count = rng.between(1, 12)
  var share = Sifter.new(fragments.map(fragment => Query.new(fragment, count)))
  for id, notes in tunes { share.add(id, notes, notes.size) }
  expect share.sieved.size == 1 and share.unsieved == [1]

  var lists = share.finish()
  for at, fragment in fragments {
    expect lists[at].ranking() == textbook_ranking(fragment, tunes, count)
  }
}
