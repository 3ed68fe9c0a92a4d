import random
import ./model

fn shown(fragment: [Pitch], notes: [Pitch], title: Str = "A Tune") -> Text {
  found = alignment.align(intervals(fragment), intervals(notes))
  describe(1, fragment, Tune { title, notes }, found)
}

test "shows an ornament, a forgotten note and a forgotten sharp" {
  fragment = melody.parse("c' D F# A e d B G E C D G c e g f e c A")
  tune = melody.parse("C E G# B e c# A F# D E F# A d f# a g# f# d B B")
  expect shown(fragment, tune) == """
    1. A Tune
       scores 20 of 36, for your notes 2-19 and its notes 2-19

       yours  D  F# A  e  d  B  G  E  C  D  -  G  c  e  g  f  e  c  A
       tune   E  G# B  -  e  c# A  F# D  E  F# A  d  f# a  g# f# d  B
       points    +2 +2 -1 -1 +2 +2 +2 +2 +2 -1 -1 +2 +2 +2 0  0  +2 +2

    """
}

test "a title can't send controls to the terminal" {
  expect not shown([60, 62], [60, 62], "Bad\u{1b}[2J").contains("\u{1b}")
}

// Returns the words of all the rows that have this label.
fn printed_row(text: Str, label: Str) -> List<Str> {
  var cells = List<Str>()
  for line in text.lines() {
    if line.strip_prefix("   {label}") is some(rest) { cells.extend(rest.words().list()) }
  }

  cells
}

fn notes_in(row: [Str]) -> List<Pitch> { melody.parse(row.filter(cell => cell != "-").join(" ")) }

test "the printed notes are the melodies' own, and earn the printed score" (seed: u32) {
  var rng = random.new(seed)
  fragment = [Pitch(21), 22] + model.narrow_melody(edit rng, rng.below(60))
  tune = model.narrow_melody(edit rng, rng.below(60)) + [Pitch(107), 108]
  text = shown(fragment, tune)
  expect text.lines().all(line => line.size <= 80)

  numbers = text.lines()[1].split_in(ascii_set(" -,")).filter_map(word => word.to_int())
  [score, _, your_first, your_last, its_first, its_last] = numbers else panic("a number is missing")
  (yours, its) = (printed_row(text, "yours"), printed_row(text, "tune"))
  expect notes_in(yours) == fragment[your_first - 1..your_last]
  expect notes_in(its) == tune[its_first - 1..its_last]

  var points = List<Int>(), i = your_first - 1, j = its_first - 1
  for k in 1..yours.size {
    i += Int(yours[k] != "-")
    j += Int(its[k] != "-")
    is_gap = yours[k] == "-" or its[k] == "-"
    points.push(
      if is_gap {
        -1
      } else {
        model.pair_points(model.leap(fragment, i), model.leap(tune, j))
      }
    )
  }

  expect printed_row(text, "points").filter_map(cell => cell.to_int()) == points
  expect points.sum() == score and score == model.score(fragment, tune)
}

fn word_starts(row: Str) -> List<Int> {
  List
    .filled_by(row.size, at => Int(at))
    .filter(at => at >= 10 and row[at] != ' ' and row[at - 1] == ' ')
}

test "notes of every width stay in their columns, and none is lost where a line breaks" (
  seed: u32,
) {
  var rng = random.new(seed)
  fragment = rng.bytes(rng.between(2, 60)).map(byte => Pitch(21 + byte % 75))
  tune = fragment.map(pitch => Pitch(pitch + 13))
  text = shown(fragment, tune)
  expect notes_in(printed_row(text, "yours")) == fragment
  expect notes_in(printed_row(text, "tune")) == tune

  lines = text.lines()
  for at in 3..lines.size by 4 {
    starts = word_starts(lines[at])
    expect word_starts(lines[at + 1]) == starts
    expect word_starts(lines[at + 2]) == starts[Int(at == 3)..]  // The first note has no points.
  }

  expect lines.all(line => line.size <= 80)
}
