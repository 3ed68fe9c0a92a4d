// A collection of tunes, as text: each line is a title, a colon and the tune's notes.
import ./melody { BadNote, Pitch }
import ./notation

pub data Tune { title: Text, notes: List<Pitch> }

pub type Problem = no_title | bad_note(BadNote)
pub data BadLine { number: Int, problem: Problem }

BadLine is Shown {
  fn text(self) -> Text {
    match @problem {
      :no_title => "line {@number}: expected a title, a colon and then notes"
      :bad_note(note) => "line {@number}: {note}"
    }
  }
}

// Returns none for a blank line.
pub fn parse_line(line: Str) -> Tune? {
  claim if succeeds {
    if result is some(tune) { notation.line_spells(line, tune.notes) } else { line.is_blank() }
  }

  // A good line is never refused.
  claim if fails and line.cut(':') is (name, some(typed)) {
    name.is_blank() or notation.has_mistake(typed)
  }

  if line.is_blank() { return none }
  (title, some(rest)) = line.cut(':') else fail Problem.no_title
  if title.is_blank() { fail Problem.no_title }
  notes = melody.parse(rest) catch note { fail Problem.bad_note(note) }
  Tune { title: title.trim(), notes }
}

pub fn parse(text: Str) -> List<Tune> {
  var tunes = List<Tune>()
  for index, line in text.lines() {
    parsed = parse_line(line) catch problem { fail BadLine { number: index + 1, problem } }
    if parsed is some(tune) { tunes.push(tune) }
  }

  tunes
}

pub fn Tune.line(self) -> Text { "{@title}: {melody.format(@notes)}\n" }

pub fn format(tunes: [Tune]) -> Text { tunes.map(tune => tune.line()).join("") }

// Takes a collection's tunes as they go by. Unlike a closure, it can be claimed to have had them.
pub trait Visitor {
  // Only the first `size` notes are the tune's.
  add(edit self, id: Size, notes: [u8], size: Size)
    require size <= notes.size

  spec has_had(self, id: Int, notes: [u8]) -> Bool

  // Nothing has been lost since it was `earlier`.
  spec extends(self, earlier: Self) -> Bool
}
