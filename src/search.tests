import random
import ./model

test best_first {
  [4, 0, 9, 4, 7], 9 => [2, 4, 0, 3]
  [4, 0, 9, 4, 7], 3 => [2, 4, 0]
  [0, 0], 1          => []
  [], 1              => []
}

fn narrow_index(edit rng: random.Rng) -> Index {
  var tunes = List<Tune>()
  for n in 0..rng.below(50) {
    tunes.push(Tune { title: "{n}", notes: model.narrow_melody(edit rng, rng.below(25)) })
  }

  Index.new(tunes)
}

test "lists what picking the textbook's best score again and again would" (
  seed: u32,
  count: Count,
) {
  var rng = random.new(seed)
  index = narrow_index(edit rng)
  fragment = model.narrow_melody(edit rng, rng.below(12))
  var scores = index.tunes.map(tune => model.score(fragment, tune.notes))
  var expected = List<(Int, Int)>()
  while expected.size < count and scores.max() is some(best) and best > 0 {
    first = scores.find(best) else panic("the best score is some tune's")
    expected.push((first, best))
    scores[first] = 0
  }

  expect index.search(fragment, count).map(found => (Int(found.tune), found.alignment.score))
    == expected
}

test "a fragment that's typed in any key finds the same matches" {
  var rng = random.new(3)
  index = narrow_index(edit rng)
  fragment = model.narrow_melody(edit rng, 12)
  semitones = each(-39, -12, -1, 1, 7, 43)
  typed = melody.format(fragment.map(pitch => Pitch(Int(pitch) + semitones)))
  expect index.search(fragment, 5).size == 5
  expect index.search(melody.parse(typed), 5) == index.search(fragment, 5)
}
