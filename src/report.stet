// Shows a match: its score, and the two melodies side by side with the points for each step.
import printf
import ./alignment { Alignment, Place, earned, is_best_passage, is_passage, stated_pair_points }
import ./collection { Tune }
import ./melody { Pitch, intervals, intervals_of }
import ./notation

const label_width = 10
const line_width = 80

// A short text, padded with spaces to a size that's quick to copy.
data Word { padded: [u8; 8], size: u8 }

fn Word.new(text: Str) -> Word {
  var padded = [u8(' '); 8]
  padded[..text.size].copy_from(text)
  Word { padded, size: u8(text.size) }
}

spec fn Word.text(self) -> [u8] { @padded[..min(Int(@size), 8)] }

const blank = Word.new("")
const dash = Word.new("-")

const note_words = List.filled_by(128, midi => {
  if Pitch.of(midi) is some(pitch) { Word.new(melody.name(pitch)) } else { blank }
})

fn note_word(pitch: Pitch) -> Word {
  claim notation.pitch_of(result.text()) == Int(pitch)

  note_words[pitch]
}

const fewest_points = min(alignment.different_points, alignment.gap_points)

const point_words = List.filled_by(alignment.same_points - fewest_points + 1, at => {
  points = fewest_points + at
  Word.new(if points > 0 { "+{points}" } else { "{points}" })
})

// What a reader takes a word in the row of points for.
spec fn Word.number(self) -> Int? {
  if @text() == "+2".bytes { return 2 }
  if @text() == "0".bytes { return 0 }
  if @text() == "-1".bytes { return -1 }
  none
}

fn point_word(points: Int) -> Word {
  claim if points is 2 | 0 | -1 { result.number() == points }

  point_words[points - fewest_points]
}

// What's printed for one place in a passage. A melody that didn't move on has a dash.
data Column { yours: Word, tune: Word, points: Word }

fn Column.width(self) -> Int { max(max(@yours.size, @tune.size), max(@points.size, 2)) + 1 }

// The word names the note that a melody moves on to, or is a dash if it stays where it was.
spec fn shows_move(word: Word, notes: [Pitch], from: Int, to: Int) -> Bool {
  if from == to { return word.text() == "-".bytes }
  0 <= to < notes.size and notation.pitch_of(word.text()) == Int(notes[to])
}

fn move_word(notes: [Pitch], from: Size, to: Size) -> Word {
  claim shows_move(result, notes, from, to)

  if from == to { dash } else { note_word(notes[to]) }
}

fn columns(fragment: [Pitch], tune: [Pitch], found: Alignment) -> List<Column> {
  proved require is_best_passage(intervals_of(fragment), intervals_of(tune), found)

  // The columns show the passage's own notes.
  spec places = found.passage
  claim result.size == places.size and every k, column in result {
    shows_move(column.yours, fragment, places.get(k - 1)?.fragment else -1, places[k].fragment)
      and shows_move(column.tune, tune, places.get(k - 1)?.tune else -1, places[k].tune)
  }

  // Each step shows what it earns, and those points add up to the score.
  spec shown = result[1..].map(column => column.points.number() else 0)
  claim result[0].points.text().is_empty()
  claim every column in result[1..] { column.points.number() is not none }
  claim alignment.are_step_points(intervals_of(fragment), intervals_of(tune), places, shown)
  claim shown.sum() == found.score

  passage = found.passage
  points = alignment.step_points(intervals(fragment), intervals(tune), passage)
  all = List.filled_by(passage.size, k => {
    place = passage[k]
    if k == 0 {
      return Column {
        yours: note_word(fragment[place.fragment]),
        tune: note_word(tune[place.tune]),
        points: blank,
      }
    }

    Column {
      yours: move_word(fragment, passage[k - 1].fragment, place.fragment),
      tune: move_word(tune, passage[k - 1].tune, place.tune),
      points: point_word(points[k - 1]),
    }
  })

  prove all[1..].map(column => column.points.number() else 0) == points
  all
}

fn add_row(edit out: Text, label: Str, line: [Column], cell: fn(Column) -> Word) {
  var row = [u8(' '); line_width + 8], size = label_width
  row[3..3 + label.size].copy_from(label)
  for column in line {
    row[size..size + 8].copy_from(cell(column).padded)
    size += column.width()
  }

  out.add(row[..size].trim_end().utf8() else panic("notes and points are ASCII"))
  out.push('\n')
}

// Returns how many of the columns go on the next line.
fn fitting(rest: [Column]) -> Size {
  claim rest.is_empty() or result > 0

  var width = label_width
  for k, column in rest {
    width += column.width()
    if k > 0 and width > line_width { return k }
  }

  rest.size
}

// The score of a tune that has the whole fragment in it, note for note.
pub fn perfect_score(fragment: [Pitch]) -> Int { alignment.same_points * (fragment.size - 1) }

pub fn describe(rank: Int, fragment: [Pitch], tune: Tune, found: Alignment) -> Text {
  proved require is_best_passage(intervals_of(fragment), intervals_of(tune.notes), found)

  (first, last) = (found.passage[0], found.passage[found.passage.size - 1])
  var out = "{rank}. {printf.replace_control_chars(tune.title)}\n"
  out.add("   scores {found.score} of {perfect_score(fragment)}")
  out.add(", for your notes {first.fragment + 1}-{last.fragment + 1}")
  out.add(" and its notes {first.tune + 1}-{last.tune + 1}\n")

  all = columns(fragment, tune.notes, found)
  var rest = all[..]
  while not rest.is_empty() {
    decreases rest.size

    line = rest[..fitting(rest)]
    out.add("\n")
    add_row(edit out, "yours", line, column => column.yours)
    add_row(edit out, "tune", line, column => column.tune)
    add_row(edit out, "points", line, column => column.points)
    rest = rest[line.size..]
  }

  out
}
