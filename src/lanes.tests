import random
import ./melody { Pitch, intervals }
import ./model

fn as_bytes(tunes: [List<Pitch>]) -> List<[u8]> {
  var all = List<[u8]>()
  for tune in tunes { all.push(tune) }
  all
}

fn scores_of(fragment: [Pitch], tunes: [List<Pitch>]) -> List<Int> {
  scores(intervals(fragment), as_bytes(tunes))
}

fn model_scores(fragment: [Pitch], tunes: [List<Pitch>]) -> List<Int> {
  tunes.map(tune => model.score(fragment, tune))
}

test "any tunes get the textbook's scores" (fragment: List<Pitch>, tunes: List<List<Pitch>>) {
  expect scores_of(fragment, tunes) == model_scores(fragment, tunes)
}

test "similar tunes of mixed lengths get the textbook's scores, in several groups" (seed: u32) {
  var rng = random.new(seed)
  fragment = model.narrow_melody(edit rng, rng.below(20))
  tunes = model.narrow_melodies(edit rng, rng.below(140), 30)
  expect scores_of(fragment, tunes) == model_scores(fragment, tunes)
}

test "lanes of every width give the same scores" (seed: u32) {
  var rng = random.new(seed)
  fragment = model.narrow_melody(edit rng, rng.below(20))
  tunes = model.narrow_melodies(edit rng, lane_count, 30)
  columns = columns_of(as_bytes(tunes), List.filled_by(lane_count, k => Int(k)))
  strips = strips_of(intervals(fragment))
  expected = model_scores(fragment, tunes)
  expect sweep(columns, strips, u8.max_value()) is some(narrow) and narrow[..] == expected
  expect sweep(columns, strips, u16.max_value()) is some(middle) and middle[..] == expected
  expect sweep(columns, strips, u32.max_value()) is some(wide) and wide[..] == expected
}

test "scores around the top of a byte are exact, and so are their neighbors'" {
  var rng = random.new(1)
  tunes = [model.narrow_melody(edit rng, 140)] + model.narrow_melodies(edit rng, 3, 80)
  var fragment = copy tunes[0][..each(126..=132)]
  if each(false, true) { fragment.insert(30, fragment[30]) }  // This gap takes off a point.
  expect scores_of(fragment, tunes) == model_scores(fragment, tunes)
}

// The leap comes between repeated notes, which match, so that its own points show in a score.
fn around_leap(leap: Int) -> List<Pitch> {
  from = if leap < 0 { 108 } else { 21 }
  [from, from, from + leap, from + leap].map(n => Pitch(n))
}

test "every interval is told from every other, and from the padding" {
  var tunes: List<List<Pitch>> = [[], [60, 60], List.filled(9, Pitch(60))]
  for leap in -87..=87 { tunes.push(around_leap(leap)) }
  fragment = around_leap(each(-87..=87))
  expect scores_of(fragment, tunes) == model_scores(fragment, tunes)
}

// Filling 16 bits takes 32,768 notes, which slow/largest.sh tries. This lowers the limit instead.
test "wide lanes give up once a score nears their limit, and not before" {
  tune = List.filled(each(150..=153), Interval(0))
  notes = List.filled(tune.size + 1, u8(60))
  columns = columns_of([notes[..]], [0])
  expected = if tune.size < 152 { some(2 * tune.size) } else { none }
  expect sweep(columns, strips_of(tune), u16(305)).map(scores => scores[0]) == expected
  expect sweep(columns, strips_of(tune), u32(305)).map(scores => scores[0]) == expected
}

test "a score that outgrows 8 and then 16 bits is exact, and so are its neighbors'" {
  var rng = random.new(1)
  tunes = model.narrow_melodies(edit rng, 3, 80) + [model.narrow_melody(edit rng, 160)]
  fragment = tunes[3][..each(152, 153, 160)]
  columns = columns_of(as_bytes(tunes), [0, 1, 2, 3])
  found = group_scores(columns, strips_of(intervals(fragment)), u16_limit: 305)
  expect found[..4] == model_scores(fragment, tunes)
}

test "a huge tune and the short ones beside it get the textbook's scores" {
  var rng = random.new(1)
  fragment = model.narrow_melody(edit rng, 20)
  tunes =
    model.narrow_melodies(edit rng, 5, 40) + [[], model.narrow_melody(edit rng, each(4095, 4096))]
  expect scores_of(fragment, tunes) == model_scores(fragment, tunes)
}
