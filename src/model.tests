// What the other tests compare with. It's written from the README, and calls none of the program.
import random
import ./melody { Pitch }

pub fn pair_points(a: Int, b: Int) -> Int {
  if a == b { 2 } else if (a - b).abs() == 1 { 0 } else { -1 }
}

pub fn leap(notes: [Pitch], to: Int) -> Int { Int(notes[to]) - Int(notes[to - 1]) }

// Textbook Smith-Waterman, with the whole table.
pub fn score(fragment: [Pitch], tune: [Pitch]) -> Int {
  var table = List.filled(fragment.size, List.filled(tune.size, 0)), best = 0
  for i in 1..fragment.size {
    for j in 1..tune.size {
      paired = table[i - 1][j - 1] + pair_points(leap(fragment, i), leap(tune, j))
      table[i][j] = max(max(0, paired), max(table[i - 1][j] - 1, table[i][j - 1] - 1))
      best = max(best, table[i][j])
    }
  }

  best
}

// Uses only a few pitches, so that any two of these melodies have a lot in common.
pub fn narrow_melody(edit rng: random.Rng, size: Int) -> List<Pitch> {
  var notes = List<Pitch>()
  for _ in 0..size { notes.push(Pitch(rng.between(60, 65))) }
  notes
}

pub fn narrow_melodies(edit rng: random.Rng, count: Int, longest: Int) -> List<List<Pitch>> {
  List.filled_by(count, _ => narrow_melody(edit rng, rng.between(0, longest)))
}
