import random

fn any_notes(edit rng: random.Rng, size: Int) -> List<u8> {
  rng.bytes(size).map(byte => 21 + byte % 88)
}

fn step(edit belt: Belt, edit ended: List<(Size, List<u8>)>) {
  belt.start_step()
  for lane in belt.ending_among(all_bits) { ended.push(belt.tune_in(lane)) }
  belt.finish_step()
}

test "every tune comes off the belt once, as it went on" (seed: u32) {
  var rng = random.new(seed), belt = Belt.new([])
  var loaded = List<(Size, List<u8>)>(), ended = List<(Size, List<u8>)>()
  for id in 0..1200 {
    size = if id == 900 { [256, 257, 1024][rng.below(3)] } else { rng.between(1, 70) }
    notes = any_notes(edit rng, size + rng.below(20))
    while not belt.has_room(size) { step(edit belt, edit ended) }
    belt.load(id, notes, size)
    loaded.push((id, notes[..size]))
  }

  while not belt.is_empty() { step(edit belt, edit ended) }
  expect ended.sorted_by(tune => tune.0) == loaded
}

test "the view shows where each lane's intervals are the same as a class, or near it" {
  var rng = random.new(1), tunes = List<List<u8>>()
  classes = [0, 7, 8, 21, 31].map(n => Class(n))
  var belt = Belt.new(classes)
  for lane in 0..lane_count {
    tunes.push(any_notes(edit rng, 32))
    belt.load(lane, tunes[lane], 32)
  }

  for start in [0, 16] {
    belt.start_step()
    expect belt.view.continuing == if start == 0 { no_bits } else { all_bits }
    for lane, notes in tunes {
      for at in max(start, 1)..start + 16 {
        for class in classes {
          apart = (Int(notes[at]) - notes[at - 1] - class).floor_mod(32)
          likeness = belt.view.likeness(class)
          expect has_lane(likeness.same[at % 16], lane) == (apart == 0)
          expect has_lane(likeness.near[at % 16], lane) == (apart is 0 | 1 | 31)
        }
      }
    }

    belt.finish_step()
  }
}

fn has_lane(bits: Bits, lane: Int) -> Bool { (bits[lane / 64] >> (lane % 64)) & 1 == 1 }
