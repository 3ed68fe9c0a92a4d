import random
import ./melody { Pitch }
import ./model
import ./shortlist { Count }
import ./source { Book }

fn narrow_tunes(edit rng: random.Rng) -> List<Tune> {
  var tunes = List<Tune>()
  for n in 0..rng.below(50) {
    tunes.push(Tune { title: "{n}", notes: model.narrow_melody(edit rng, rng.below(25)) })
  }

  tunes
}

// The parts are small, so that several cores share them.
fn look_up(tunes: [Tune], fragment: [Pitch], count: Count) -> List<Match> {
  book = Book { storage: :in_memory(tunes.map(tune => tune.line()).join("")), part_size: 200 }
  run(:written(book), [Query.new(fragment, count)])[0]
}

test "lists what picking the textbook's best score again and again would" (
  seed: u32,
  count: Count,
) {
  var rng = random.new(seed)
  tunes = narrow_tunes(edit rng)
  fragment = model.narrow_melody(edit rng, rng.below(12))
  var scores = tunes.map(tune => model.score(fragment, tune.notes))
  var expected = List<(Text, Int)>()
  while expected.size < count and scores.max() is some(best) and best > 0 {
    first = scores.find(best) else panic("the best score is some tune's")
    expected.push(("{first}", best))
    scores[first] = 0
  }

  expect look_up(tunes, fragment, count).map(found => (found.tune.title, found.alignment.score))
    == expected
}

test "a fragment that's typed in any key finds the same matches" {
  var rng = random.new(3)
  tunes = narrow_tunes(edit rng)
  fragment = model.narrow_melody(edit rng, 12)
  semitones = each(-39, -12, -1, 1, 7, 43)
  typed = melody.format(fragment.map(pitch => Pitch(Int(pitch) + semitones)))
  expect look_up(tunes, fragment, 5).size == 5
  expect look_up(tunes, melody.parse(typed), 5) == look_up(tunes, fragment, 5)
}

test "ties keep the collection's order, however the cores share its parts" {
  tunes = List.filled_by(60, n => Tune { title: "{n}", notes: [60, 62, 64, 65] })
  simulate(() => {
    expect look_up(tunes, [60, 62, 64], 40).map(found => found.tune) == tunes[..40]
  })
}
