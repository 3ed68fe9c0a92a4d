import ./invent
import ./model

test "a fragment is still close to its tune, whatever its slips and its key" (seed: Int) {
  tunes = invent.tunes(seed, 4)
  all = fragments(seed, tunes.size)
  expect all.size == 36
  for each_one in all[..6] {
    expect each_one.semitones != 0 and 2 <= each_one.slips.size <= 4

    // No slip costs more than 6 points, against a score of 2 for each interval.
    expect model.score(each_one.notes, tunes[each_one.source].notes)
      >= 2 * (each_one.notes.size - 1) - 6 * each_one.slips.size
  }
}

test "every slip changes the notes" (seed: Int, slip: Slip) {
  original = melody.parse("D F# A d B G")
  var rng = random.new(seed), notes = copy original
  make_slip(edit rng, edit notes, slip)
  expect notes != original
  expect notes.size - original.size == match slip {
    :grace_note => 1
    :turn => 2
    :forgotten => -1
    :wrong => 0
  }
}
