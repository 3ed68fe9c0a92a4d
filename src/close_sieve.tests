import random
import ./melody { intervals }
import ./model
import ./sieving { survivors, variation, wide_melody }

test "every tune that reaches the bar gets through" (seed: u32) {
  var rng = random.new(seed)
  fragment = wide_melody(edit rng, rng.between(12, 32))
  tunes = [fragment] + List.filled_by(40, _ => variation(edit rng, fragment))
  scores = tunes.map(tune => model.score(fragment, tune))
  for bar in Set.of(scores) {
    var sieve = CloseSieve.of(intervals(fragment), bar) else continue
    through = survivors(tunes, view => sieve.step(view))
    for at, score in scores { expect score < bar or through.has(at) }
  }
}

test "a tune that loses its points in the costliest way gets through, wherever it starts" {
  var rng = random.new(1)
  misses = each(0, 1, 2, 3, 40)  // The last leads to the highest goal.
  fragment = wide_melody(edit rng, 2 * misses + each(6..=13))
  tunes = List.filled_by(17, n => wide_melody(edit rng, n) + fragment[misses..])
  bar = 2 * (fragment.size - 1 - misses)
  var sieve = CloseSieve.of(intervals(fragment), bar) else panic("the bar is close")
  expect survivors(tunes + [fragment], view => sieve.step(view)).size == 18
}

test "unlike tunes don't get through" {
  var rng = random.new(1)
  fragment = wide_melody(edit rng, 30)
  tunes = [fragment] + List.filled_by(100, _ => wide_melody(edit rng, 40))
  var sieve = CloseSieve.of(intervals(fragment), 48) else panic("the bar is close")
  expect survivors(tunes, view => sieve.step(view)) == Set.of([0])
}
