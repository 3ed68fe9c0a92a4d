// Invents fragments to look up: a few bars of a tune, altered and moved to another key.
import random { Rng }
import ./invent
import ./melody { Pitch }
import ./collection { Tune }

pub const fragment_count = 36

pub table Slip | noun: Str {
  grace_note   | "grace note"
  turn         | "turn"
  forgotten    | "forgotten note"
  wrong        | "wrong note"
}

// `source` is the number of `tune`, which the notes came from.
pub data Fragment {
  source: Size,
  tune: Tune,
  notes: List<Pitch>,
  slips: List<Slip>,
  semitones: Int,
}

fn moved(pitch: Pitch, semitones: Int) -> Pitch { Pitch(Int(pitch) + semitones) }

// Returns a number from 1 to `most`, or its negative.
fn up_or_down(edit rng: Rng, most: Int) -> Int {
  rng.between(1, most) * if rng.below(2) == 0 { 1 } else { -1 }
}

fn make_slip(edit rng: Rng, edit notes: List<Pitch>, slip: Slip) {
  at = rng.between(1, notes.size - 2)
  note = notes[at]
  match slip {
    :grace_note => notes.insert(at, moved(note, rng.between(1, 4)))
    :turn => {
      notes.insert(at, moved(note, up_or_down(edit rng, 2)))
      notes.insert(at, note)
    }
    :forgotten => _ = notes.remove(at)
    :wrong => notes[at] = moved(note, up_or_down(edit rng, 2))
  }
}

fn fragment(edit rng: Rng, seed: Int, tune_count: Size) -> Fragment {
  source = rng.below(tune_count)
  tune = invent.tune(seed, source)
  size = rng.between(24, 40)
  start = rng.between(0, tune.notes.size - size)
  var notes = copy tune.notes[start..start + size], slips = List<Slip>()
  for _ in 0..rng.between(2, 4) {
    slip = Slip.all[rng.below(Slip.all.size)]
    make_slip(edit rng, edit notes, slip)
    slips.push(slip)
  }

  semitones = up_or_down(edit rng, 7)
  Fragment { source, tune, notes: notes.map(pitch => moved(pitch, semitones)), slips, semitones }
}

// They come from the seed's first `tune_count` tunes.
pub fn fragments(seed: Int, tune_count: Size) -> List<Fragment> {
  var rng = random.stream(seed, tune_count)  // Each tune has used a stream below this one.
  var all = List<Fragment>()
  for _ in 0..fragment_count { all.push(fragment(edit rng, seed, tune_count)) }
  all
}
