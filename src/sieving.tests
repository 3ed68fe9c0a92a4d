// Helpers for the tests of both sieves.
import random
import ./belt { Belt, Bits, Class, View }
import ./melody { Pitch }

// Returns the positions of the tunes that get through a sieve. They go on the belt eight to a step,
// so that lanes are used again.
pub fn survivors(tunes: [List<Pitch>], step: fn(View) -> Bits) -> Set<Int> {
  var moving = Belt.new(List.filled_by(belt.class_count, n => Class(n)))
  var through = Set<Int>(), passed = belt.no_bits, next = 0
  while next < tunes.size or not moving.is_empty() {
    for id in next..min(next + 8, tunes.size) { moving.load(id, tunes[id], tunes[id].size) }
    next += 8
    moving.start_step()
    now = step(moving.view)
    for k in 0..8 { passed[k] = (passed[k] & moving.view.continuing[k]) | now[k] }
    for lane in moving.ending_among(passed) { _ = through.add(moving.tune_in(lane).0) }
    moving.finish_step()
  }

  through
}

// Two of these have little in common, and their intervals are less than 31 semitones apart.
pub fn wide_melody(edit rng: random.Rng, size: Int) -> List<Pitch> {
  rng.bytes(size).map(byte => Pitch(60 + byte % 16))
}

// Returns a stretch of the fragment with some slips, between other notes.
pub fn variation(edit rng: random.Rng, fragment: [Pitch]) -> List<Pitch> {
  var notes = copy fragment[rng.below(4)..fragment.size - rng.below(4)]
  for _ in 0..rng.below(4) {
    at = rng.below(notes.size)
    match rng.below(3) {
      0 => notes.insert(at, Pitch(rng.between(60, 75)))
      1 => _ = notes.remove(at)
      else => notes[at] = Pitch(notes[at] ^ 1)
    }
  }

  before = wide_melody(edit rng, rng.below(2) * rng.below(20))
  before + notes + wide_melody(edit rng, rng.below(2) * rng.below(20))
}
