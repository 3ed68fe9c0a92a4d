import random
import ./melody { intervals }
import ./model
import ./sieving { survivors, variation, wide_melody }

test "every tune that reaches the bar gets through" (seed: u32) {
  var rng = random.new(seed)
  fragment = wide_melody(edit rng, rng.between(12, 36))
  tunes = List.filled_by(40, _ => variation(edit rng, fragment))
  scores = tunes.map(tune => model.score(fragment, tune))
  for n, bar in scores[..6] {
    var sieve = BandSieve.new(intervals(fragment), 1 + n % 2)
    if bar <= sieve.slack() { continue }
    through = survivors(tunes, view => sieve.step(view, bar))
    for at, score in scores { expect score < bar or through.has(at) }
  }
}

test "a score that's too high to count gets through, and unlike tunes don't" {
  var rng = random.new(1)
  fragment = wide_melody(edit rng, each(20, 64, 65, 66, 67, 140))
  tunes = [fragment] + List.filled_by(100, _ => wide_melody(edit rng, 40))
  bar = min(2 * (fragment.size - 1), 187)
  var sieve = BandSieve.of(intervals(fragment), bar) else panic("it suits this bar")
  expect survivors(tunes, view => sieve.step(view, bar)) == Set.of([0])
}

fn small(n: Int) -> Small {
  Small { one: u64(n % 2), two: u64(n / 2 % 2), four: u64(n / 4) }
}

fn value(n: Small) -> Int { Int((n.one & 1) + 2 * (n.two & 1) + 4 * (n.four & 1)) }

test "a cell's rises are the textbook's" {
  (left, above, points) = (each(-1..=3), each(-1..=3), each(2, 0, -1))
  cell = Cell.new(u64(Int(points == 2)), u64(Int(points >= 0)), small(left + 1), small(above + 1))
  expected = max(points, max(left, above) - 1)
  expect value(cell.down) - 1 == expected - above
  expect value(cell.across) - 1 == expected - left
}

test "a passage gets through wherever its ends are in their bands" {
  var rng = random.new(1)
  fragment = wide_melody(edit rng, each(37, 39))
  size = each(10..22)
  tunes = List.filled_by(fragment.size - size + 1, start => copy fragment[start..start + size])
  var sieve = BandSieve.new(intervals(fragment), each(1, 2))
  expect survivors(tunes, view => sieve.step(view, 2 * (size - 1))).size == tunes.size
}

test "unlike tunes don't get through a bar that's far below a perfect score" {
  var rng = random.new(1)
  fragment = wide_melody(edit rng, 60)
  tunes = [copy fragment[40..]] + List.filled_by(100, _ => wide_melody(edit rng, 40))
  var sieve = BandSieve.of(intervals(fragment), 30) else panic("it suits this bar")
  expect survivors(tunes, view => sieve.step(view, 30)) == Set.of([0])
}
