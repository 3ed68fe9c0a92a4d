import random
import ./melody { Pitch, intervals }
import ./model

fn score_of(fragment: Str, tune: Str) -> Int {
  score(intervals(melody.parse(fragment)), intervals(melody.parse(tune)))
}

test score_of {
  "D F# A d B G E", "C C D F# A d B G E E"   => 24
  "G B d g e c A", "C C D F# A d B G E E"    => 24  // It's in another key.
  "D F# A d# B G E", "C C D F# A d B G E E"  => 16  // A note is a semitone out.
  "D F# A e d B G E", "C C D F# A d B G E E" => 16  // A grace note was added.
  "D F# A B G E", "C C D F# A d B G E E"     => 12  // A note was forgotten.
  "D d", "D E F# G"                          => 0
  "D", "D E"                                 => 0
  "D E", ""                                  => 0
}

test "scores as the textbook does" (fragment: List<Pitch>, tune: List<Pitch>) {
  expect score(intervals(fragment), intervals(tune)) == model.score(fragment, tune)
}

test "scores similar melodies as the textbook does" (seed: u32) {
  var rng = random.new(seed)
  fragment = model.narrow_melody(edit rng, rng.below(30))
  tune = model.narrow_melody(edit rng, rng.below(60))
  expect score(intervals(fragment), intervals(tune)) == model.score(fragment, tune)
}

test "an added note costs at most 8 points, and a forgotten one 12" (seed: u32, ornament: Pitch) {
  var rng = random.new(seed)
  fragment = model.narrow_melody(edit rng, rng.between(1, 20))
  tune = intervals(model.narrow_melody(edit rng, 10) + fragment + model.narrow_melody(edit rng, 10))
  unaltered = score(intervals(fragment), tune)
  for at in 0..fragment.size {
    var ornamented = copy fragment, forgetful = copy fragment
    ornamented.insert(at, ornament)
    _ = forgetful.remove(at)
    expect score(intervals(ornamented), tune) >= unaltered - 8
    expect score(intervals(forgetful), tune) >= unaltered - 12
  }
}
