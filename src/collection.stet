// A collection of tunes, as text: each line is a title, a colon and the tune's notes.
import ./melody { BadNote, Pitch }

pub data Tune { title: Text, notes: List<Pitch> }

pub type Problem = no_title | bad_note(BadNote)
pub data BadLine { number: Int, problem: Problem }

BadLine is Shown {
  fn text(self) -> Text {
    match @problem {
      :no_title => "line {@number}: expected a title, a colon and then notes"
      :bad_note(note) => "line {@number}: {note}"
    }
  }
}

// Blank lines are skipped.
pub fn parse(text: Str) -> List<Tune> {
  var tunes = List<Tune>()
  for index, line in text.lines() {
    if line.is_blank() { continue }
    number = index + 1
    (title, some(rest)) = line.cut(':') else fail BadLine { number, problem: :no_title }
    if title.is_blank() { fail BadLine { number, problem: :no_title } }
    notes = melody.parse(rest) catch note { fail BadLine { number, problem: :bad_note(note) } }
    tunes.push(Tune { title: title.trim(), notes })
  }

  tunes
}

pub fn Tune.line(self) -> Text { "{@title}: {melody.format(@notes)}\n" }
