// Shows a match: its score, and the two melodies side by side with the points for each step.
import printf
import ./alignment { Alignment, Place }
import ./collection { Tune }
import ./melody { Pitch, intervals }

const label_width = 10
const line_width = 80

// A short text, padded with spaces to a size that's quick to copy.
data Word { padded: [u8; 8], size: u8 }

fn Word.new(text: Str) -> Word {
  var padded = [u8(' '); 8]
  padded[..text.size].copy_from(text)
  Word { padded, size: u8(text.size) }
}

const blank = Word.new("")
const dash = Word.new("-")

const note_words = List.filled_by(128, midi => {
  if Pitch.of(midi) is some(pitch) { Word.new(melody.name(pitch)) } else { blank }
})

const fewest_points = min(alignment.different_points, alignment.gap_points)

const point_words = List.filled_by(alignment.same_points - fewest_points + 1, at => {
  points = fewest_points + at
  Word.new(if points > 0 { "+{points}" } else { "{points}" })
})

// What's printed for one place in a passage. A melody that didn't move on has a dash.
data Column { yours: Word, tune: Word, points: Word }

fn Column.width(self) -> Int { max(max(@yours.size, @tune.size), max(@points.size, 2)) + 1 }

fn columns(fragment: [Pitch], tune: [Pitch], passage: [Place]) -> List<Column> {
  points = alignment.step_points(intervals(fragment), intervals(tune), passage)
  List.filled_by(passage.size, k => {
    place = passage[k]
    yours = note_words[fragment[place.fragment]]
    theirs = note_words[tune[place.tune]]
    if k == 0 { return Column { yours, tune: theirs, points: blank } }
    Column {
      yours: if place.fragment == passage[k - 1].fragment { dash } else { yours },
      tune: if place.tune == passage[k - 1].tune { dash } else { theirs },
      points: point_words[points[k - 1] - fewest_points],
    }
  })
}

fn add_row(edit out: Text, label: Str, line: [Column], cell: fn(Column) -> Word) {
  var row = [u8(' '); line_width + 8], size = label_width
  row[3..3 + label.size].copy_from(label)
  for column in line {
    row[size..size + 8].copy_from(cell(column).padded)
    size += column.width()
  }

  out.add(row[..size].trim_end().utf8() else panic("notes and points are ASCII"))
  out.push('\n')
}

// Returns how many of the columns go on the next line.
fn fitting(rest: [Column]) -> Size {
  claim rest.is_empty() or result > 0

  var width = label_width
  for k, column in rest {
    width += column.width()
    if k > 0 and width > line_width { return k }
  }

  rest.size
}

// The score of a tune that has the whole fragment in it, note for note.
pub fn perfect_score(fragment: [Pitch]) -> Int { alignment.same_points * (fragment.size - 1) }

pub fn describe(rank: Int, fragment: [Pitch], tune: Tune, found: Alignment) -> Text {
  (first, last) = (found.passage[0], found.passage[found.passage.size - 1])
  var out = "{rank}. {printf.replace_control_chars(tune.title)}\n"
  out.add("   scores {found.score} of {perfect_score(fragment)}")
  out.add(", for your notes {first.fragment + 1}-{last.fragment + 1}")
  out.add(" and its notes {first.tune + 1}-{last.tune + 1}\n")

  all = columns(fragment, tune.notes, found.passage)
  var rest = all[..]
  while not rest.is_empty() {
    decreases rest.size

    line = rest[..fitting(rest)]
    out.add("\n")
    add_row(edit out, "yours", line, column => column.yours)
    add_row(edit out, "tune", line, column => column.tune)
    add_row(edit out, "points", line, column => column.points)
    rest = rest[line.size..]
  }

  out
}
