import random
import ./melody { intervals }
import ./model
import ./sieving { survivors, variation, wide_melody }

test "every tune that reaches the bar gets through" (seed: u32) {
  var rng = random.new(seed)
  fragment = wide_melody(edit rng, rng.between(12, 24))
  tunes = List.filled_by(40, _ => variation(edit rng, fragment))
  scores = tunes.map(tune => model.score(fragment, tune))
  for bar in scores[..3] {
    var sieve = BandSieve.of(intervals(fragment), bar) else continue
    through = survivors(tunes, view => sieve.step(view, bar))
    for at, score in scores { expect score < bar or through.has(at) }
  }
}

test "a score that's too high to count gets through, and unlike tunes don't" {
  var rng = random.new(1)
  fragment = wide_melody(edit rng, each(20, 64, 65, 66, 67, 140))
  tunes = [fragment] + List.filled_by(100, _ => wide_melody(edit rng, 40))
  bar = min(2 * (fragment.size - 1), 187)
  var sieve = BandSieve.of(intervals(fragment), bar) else panic("it suits this bar")
  expect survivors(tunes, view => sieve.step(view, bar)) == Set.of([0])
}

fn small(n: Int) -> Small {
  Small { one: u64(n % 2), two: u64(n / 2 % 2), four: u64(n / 4) }
}

fn value(n: Small) -> Int { Int((n.one & 1) + 2 * (n.two & 1) + 4 * (n.four & 1)) }

test "a cell's rises are the textbook's" {
  (left, above, points) = (each(-1..=3), each(-1..=3), each(2, 0, -1))
  cell = Cell.new(u64(Int(points == 2)), u64(Int(points >= 0)), small(left + 1), small(above + 1))
  expected = max(points, max(left, above) - 1)
  expect value(cell.down) - 1 == expected - above
  expect value(cell.across) - 1 == expected - left
}
