import random
import ./invent
import ./melody { Pitch }
import ./model
import ./shortlist { Count }
import ./sieving { variation, wide_melody }
import ./source { in_parts }

// Each tune's title is its position.
fn numbered(melodies: [List<Pitch>]) -> List<Tune> {
  List.filled_by(melodies.size, n => Tune { title: "{n}", notes: melodies[n] })
}

// The parts are small, so that several cores share them.
fn look_up(tunes: [Tune], fragment: [Pitch], count: Count) -> List<Match> {
  run(in_parts(collection.format(tunes), 200), [Query.new(fragment, count)])[0]
}

// Picks the textbook's best score again and again, and returns the titles and scores.
fn textbook_list(tunes: [Tune], fragment: [Pitch], count: Count) -> List<(Text, Int)> {
  var scores = tunes.map(tune => model.score(fragment, tune.notes))
  var listed = List<(Text, Int)>()
  while listed.size < count and scores.max() is some(best) and best > 0 {
    first = scores.find(best) else panic("the best score is some tune's")
    listed.push((tunes[first].title, best))
    scores[first] = 0
  }

  listed
}

fn titles_and_scores(matches: [Match]) -> List<(Text, Int)> {
  matches.map(found => (found.tune.title, found.alignment.score))
}

test "lists what picking the textbook's best score again and again would" (
  seed: u32,
  count: Count,
) {
  var rng = random.new(seed)
  tunes = numbered(model.narrow_melodies(edit rng, rng.below(50), 24))
  fragment = model.narrow_melody(edit rng, rng.below(12))
  expect titles_and_scores(look_up(tunes, fragment, count)) == textbook_list(tunes, fragment, count)
}

// There are enough of these for every core to start its sieves. Many tie, and the best come last.
fn sievable_tunes(edit rng: random.Rng, fragment: [Pitch]) -> List<Tune> {
  melodies = List.filled_by(700, n => match n {
    _ if n % 10 == 0 => copy fragment[2..]
    _ if n % 10 == 5 and n > 500 => variation(edit rng, fragment)
    else => wide_melody(edit rng, rng.between(2, 12))
  })

  numbered(melodies)
}

// The first fragment suits the close sieve, and the second the band sieve.
fn sievable_fragments(edit rng: random.Rng) -> List<List<Pitch>> {
  close = wide_melody(edit rng, rng.between(12, 16))
  [close, wide_melody(edit rng, 20) + close]
}

// Outside a simulation, a test's first core takes every part.
test "cores that sieve list what the textbook does, in whatever order they run" {
  set_time_limit(120s)
  var rng = random.new(1)
  fragments = sievable_fragments(edit rng)
  tunes = sievable_tunes(edit rng, fragments[0])
  book = in_parts(collection.format(tunes), 500)
  expected = fragments.map(fragment => textbook_list(tunes, fragment, 5))
  simulate(only: [], () => {
    expect run(book, fragments.map(notes => Query.new(notes, 5))).map(titles_and_scores) == expected
  })
}

test "three cores that all sieve, and share their bar, list what the textbook does" (seed: u32) {
  set_time_limit(120s)
  var rng = random.new(seed)
  fragments = sievable_fragments(edit rng)
  tunes = sievable_tunes(edit rng, fragments[0])
  count = rng.between(1, 6)
  queries = fragments.map(fragment => Query.new(fragment, count))
  with Board = SharedBoard.new(35, queries) {
    var shares = List.filled_by(3, _ => Sifter.new(queries))
    while Board.next_part() is some(number) {
      // Each core gets enough parts to start its sieves, and the rest go to any.
      edit share = shares[if number < 12 { number % 3 } else { rng.below(3) }]
      for id in 20 * number..20 * (number + 1) {
        share.add(id, tunes[id].notes, tunes[id].notes.size)
      }

      trade(edit share, queries)
    }

    var finished = List<Share>()
    for share in take shares { finished.push(Share { parts: [], lists: share.finish() }) }
    for at, ranking in rank(merged(queries, finished), queries) {
      expect ranking.map(tune => (tunes[tune.id].title, tune.score))
        == textbook_list(tunes, fragments[at], count)
    }
  }
}

test "a fragment that's typed in any key finds the same matches" {
  var rng = random.new(3)
  tunes = numbered(model.narrow_melodies(edit rng, rng.below(50), 24))
  fragment = model.narrow_melody(edit rng, 12)
  semitones = each(-39, -12, -1, 1, 7, 43)
  typed = melody.format(fragment.map(pitch => Pitch(Int(pitch) + semitones)))
  expect look_up(tunes, fragment, 5).size == 5
  expect look_up(tunes, melody.parse(typed), 5) == look_up(tunes, fragment, 5)
}

test "ties keep the collection's order, however the cores share its parts" {
  tunes = List.filled_by(60, n => Tune { title: "{n}", notes: [60, 62, 64, 65] })
  simulate(() => {
    expect look_up(tunes, [60, 62, 64], 40).map(found => found.tune) == tunes[..40]
  })
}

test "every tune is listed if the list has room, however many parts there are" {
  tunes = List.filled_by(300, n => Tune { title: "{n}", notes: [60, 62] })
  book = in_parts(collection.format(tunes), each(1, 2, 9, 1000, 9000))
  expect run(book, [Query.new([60, 62], 300)])[0].map(found => found.tune) == tunes
}

test "the first and last invented tunes are found, wherever the last part ends" {
  count = each(1, 255, 256, 257, 513)
  ends = [invent.tune(1, 0), invent.tune(1, count - 1)]
  queries = ends.map(tune => Query.new(tune.notes[..30], 1))
  expect run_invented(1, count, queries).map(matches => matches[0].tune) == ends
}

test "a part that no core took is noticed" {
  shares = [Share { parts: [0, 3], lists: [] }, Share { parts: [1, 2], lists: [] }]
  expect have_every_part(shares, 4) and have_every_part([], 0)
  expect not have_every_part(shares, 5) and not have_every_part(shares[..1], 4)
}
