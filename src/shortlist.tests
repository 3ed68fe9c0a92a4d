test best_first {
  [4, 0, 9, 4, 7], 9 => [2, 4, 0, 3]
  [4, 0, 9, 4, 7], 3 => [2, 4, 0]
  [0, 0], 1          => []
  [], 1              => []
}

// With only three scores, most tunes tie. A tune with n repeats of a note scores 2 * n.
type Repeats = Int where 0 <= it <= 2
type Core = Int where 0 <= it <= 1
type Step = add(Core, Repeats) | score(Core) | trade(Core)
type Few = Int where 1 <= it <= 9

test "lists that trade and merge end up with the first of the best" (
  steps: List<Step>,
  count: Few,
) {
  query = Query.new([60, 60, 60], count)
  var board = Shortlist.new(query), cores = [Shortlist.new(query), Shortlist.new(query)]
  var all = List<Scored>()
  for at, step in steps {
    match step {
      :add(core, repeats) => {
        id = at * 7 % 11 * steps.size + at  // The ids differ, and come out of order.
        cores[core].add(id, List.filled(repeats + 1, u8(60)), 3)
        if repeats > 0 { all.push(Scored { id, score: 2 * repeats }) }
      }
      :score(core) => cores[core].score_waiting()
      :trade(core) => {
        board.keep(cores[core].take_news())
        cores[core].raise_bar(board.bar())
      }
    }
  }

  var merged = Shortlist.new(board.query)
  for list in cores { merged.merge(list) }
  expect merged.ranking() == all.sorted_by(tune => (-tune.score, tune.id)).first_items(count)
}

test "the bar rises to the score of a full list's last tune" {
  var list = Shortlist.new(Query.new([60, 62], 2))
  list.keep([Scored { id: 0, score: 9 }])
  expect list.bar() == 1
  list.keep([Scored { id: 1, score: 4 }, Scored { id: 2, score: 7 }])
  expect list.bar() == 7
}

test "a tune that loses a tie for the last place isn't passed on" {
  var list = Shortlist.new(Query.new([60, 62], 2))
  for id in [5, 3, 9, 4] { list.add(id, [70, 72], 1) }
  expect list.take_news().map(tune => tune.id) == [5, 3, 4]
}

test "a list lets go of the tunes that miss another list's bar" {
  var list = Shortlist.new(Query.new([60, 62], 5))
  list.keep([Scored { id: 0, score: 6 }, Scored { id: 1, score: 7 }])
  list.raise_bar(7)
  expect list.kept == [Scored { id: 1, score: 7 }]
}
