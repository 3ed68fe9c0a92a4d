test "there are twenty thousand tunes of about two hundred notes, each with its own title" {
  all = tunes(1)
  expect all.size == 20_000
  expect 190 <= all.sum(tune => Int(tune.notes.size)) / all.size <= 210
  expect Set.of(all.map(tune => tune.title)).size == all.size
}

test "a tune can be played on a fiddle, and reads back from its line" (seed: Int) {
  for tune in tunes(seed, 5) {
    expect tune.notes.all(pitch => 55 <= pitch <= 88)  // That's from G, to e'.
    expect collection.parse(tune.line()) == [tune]
  }
}

test "the seed decides the tunes" {
  expect tunes(7, 3) == tunes(7, 5)[..3]
  expect tunes(7, 3) != tunes(8, 3)
}
