import ./visits { Visits }

test "there are twenty thousand tunes of about two hundred notes, each with its own title" {
  all = tunes(1)
  expect all.size == 20_000
  expect 190 <= all.sum(tune => Int(tune.notes.size)) / all.size <= 210
  expect Set.of(all.map(tune => tune.title)).size == all.size
}

test "a tune can be played on a fiddle, and reads back from its line" (seed: Int) {
  for tune in tunes(seed, 5) {
    expect tune.notes.all(pitch => 55 <= pitch <= 88)  // That's from G, to e'.
    expect collection.parse(tune.line()) == [tune]
  }
}

test "the seed decides the tunes" {
  expect tunes(7, 3) == tunes(7, 5)[..3]
  expect tunes(7, 3) != tunes(8, 3)
}

fn plain_melody(seed: Int, number: Size) -> (Size, List<u8>) {
  (number, tune(seed, number).notes.map(pitch => u8(pitch)))
}

test "the lanes invent the same notes as one tune at a time" (seed: Int, first: u16, count: u8) {
  var visitor = Visits {}
  each_melody(seed, first, Int(first) + count, edit visitor)
  expect visitor.by_id() == List.filled_by(count, k => plain_melody(seed, first + k))
}

// No seed is known that leads to one, so this sets a generator to draw 0.
test "the lanes notice a draw that the library would reject" {
  var streams = Streams.new(1, [0, 1, 2, 3, 4, 5, 6, 7])
  _ = streams.below(7)
  expect least(streams.margin) >= most_choices
  streams.c[3] = streams.a[3] ^ streams.b[3]
  if each(false, true) {
    _ = streams.wander([0; lane_count], low_part, 1)
  } else {
    for _ in 0..2 { _ = streams.below(7) }
  }

  expect least(streams.margin) < most_choices
}

test "a choice of 24 rejects no draw that has one of the bits that the lanes look at" {
  // Each product that's a multiple of 8 comes from eight draws, and only 0 and 8 are too low.
  draw = (u64(each(0..8)) << 61) | u64(each(0, 0x0aaa_aaaa_aaaa_aaab))
  expect draw *% 24 < 16 and draw & clear_if_rejected == 0
}

test "a tune that the lanes are unsure of is invented by itself" {
  seed = 460_007_385  // The first beat's draw has none of the bits in `clear_if_rejected`.
  expect sketch(seed, [0; lane_count], 8) is none

  var visitor = Visits {}
  each_melody(seed, 0, 1, edit visitor)
  expect visitor.tunes == [plain_melody(seed, 0)]
}
