import random
import ./invent
import ./melody { intervals }
import ./model

test "similar melodies get the plain passage, with the same ties" (seed: u32) {
  var rng = random.new(seed)
  fragment = intervals(model.narrow_melody(edit rng, rng.below(50)))
  tune = intervals(model.narrow_melody(edit rng, rng.below(100)))
  expect align(fragment, tune) == alignment.align(fragment, tune)
}

test "a passage may skip more of a tune than a vector holds" {
  fragment = intervals(invent.tune(1, 0).notes)[..90]
  tune = fragment[..45] + List.filled(each(19, 31, 32, 33, 70), Interval(-87)) + fragment[45..]
  expect align(fragment, tune) == alignment.align(fragment, tune)
  expect align(tune, fragment) == alignment.align(tune, fragment)
}
