import random
import ./melody { Pitch, intervals }
import ./model

fn score_of(fragment: Str, tune: Str) -> Int {
  score(intervals(melody.parse(fragment)), intervals(melody.parse(tune)))
}

test score_of {
  "D F# A d B G E", "C C D F# A d B G E E"   => 12
  "G B d g e c A", "C C D F# A d B G E E"    => 12  // It's in another key.
  "D F# A d# B G E", "C C D F# A d B G E E"  => 8   // A note is a semitone out.
  "D F# A e d B G E", "C C D F# A d B G E E" => 8   // A grace note was added.
  "D F# A B G E", "C C D F# A d B G E E"     => 6   // A note was forgotten.
  "D d", "D E F# G"                          => 0
  "D", "D E"                                 => 0
  "D E", ""                                  => 0
}

test "scores as the textbook does" (fragment: List<Pitch>, tune: List<Pitch>) {
  expect score(intervals(fragment), intervals(tune)) == model.score(fragment, tune)
}

test "scores similar melodies as the textbook does" (seed: u32) {
  var rng = random.new(seed)
  fragment = model.narrow_melody(edit rng, rng.below(30))
  tune = model.narrow_melody(edit rng, rng.below(60))
  expect score(intervals(fragment), intervals(tune)) == model.score(fragment, tune)
}

test "an added note costs at most 4 points, and a forgotten one 6" (seed: u32, ornament: Pitch) {
  var rng = random.new(seed)
  fragment = model.narrow_melody(edit rng, rng.between(1, 20))
  tune = intervals(model.narrow_melody(edit rng, 10) + fragment + model.narrow_melody(edit rng, 10))
  unaltered = score(intervals(fragment), tune)
  for at in 0..fragment.size {
    var ornamented = copy fragment, forgetful = copy fragment
    ornamented.insert(at, ornament)
    _ = forgetful.remove(at)
    expect score(intervals(ornamented), tune) >= unaltered - 4
    expect score(intervals(forgetful), tune) >= unaltered - 6
  }
}

fn passage_of(fragment: Str, tune: Str) -> List<(Int, Int)> {
  found = align(intervals(melody.parse(fragment)), intervals(melody.parse(tune)))
  found.passage.map(place => (Int(place.fragment), Int(place.tune)))
}

test "a passage leaves out what doesn't match at either end" {
  expect passage_of("c' D F# A D,", "C C G B d d d") == [(1, 2), (2, 3), (3, 4)]
}

test "an added or a forgotten note is the one beside the gap" {
  expect passage_of("D F# A e d B G", "D F# A d B G")
    == [(0, 0), (1, 1), (2, 2), (3, 2), (4, 3), (5, 4), (6, 5)]
  expect passage_of("D F# A B G E", "D F# A d B G E")
    == [(0, 0), (1, 1), (2, 2), (2, 3), (3, 4), (4, 5), (5, 6)]
}

test "of two equal passages, the earlier is shown" {
  expect passage_of("D F# A", "C C D F# A A D F# A") == [(0, 2), (1, 3), (2, 4)]
}

test "a passage earns the textbook's score" (seed: u32) {
  var rng = random.new(seed)
  fragment = model.narrow_melody(edit rng, rng.below(40))
  tune = model.narrow_melody(edit rng, rng.below(60))
  found = align(intervals(fragment), intervals(tune))
  var total = 0
  for k in 1..found.passage.size {
    (from, to) = (found.passage[k - 1], found.passage[k])
    total += match (to.fragment - from.fragment, to.tune - from.tune) {
      (1, 1) => model.pair_points(model.leap(fragment, to.fragment), model.leap(tune, to.tune))
      (1, 0) | (0, 1) => -1
      else => panic("the passage jumps")
    }
  }

  expect total == found.score and total == model.score(fragment, tune)
}
