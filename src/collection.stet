// A collection of tunes, as text: each line is a title, a colon and the tune's notes. It may
// end in a comment, or be nothing but one.
//
// Any line may start with byte order marks, so that files that start with one can be joined.
import ./byte_order
import ./melody { BadNote, Pitch }
import ./notation

pub data Tune { title: Text, notes: List<Pitch> }

pub type Problem = no_title | bad_note(BadNote) | stray_sharp
pub data BadLine { number: Int, problem: Problem }

BadLine is Shown {
  fn text(self) -> Text {
    match @problem {
      :no_title => "line {@number}: expected a title, a colon and then notes"
      :bad_note(note) => "line {@number}: {note}"
      :stray_sharp => "line {@number}: a sharp goes straight after its letter, "
        + "and a comment needs a word that isn't a note"
    }
  }
}

// Cuts at the first # that follows a space or a tab.
pub fn before_comment(text: Str) -> Str {
  claim result.bytes == notation.before_comment(text)
  claim (result.size < text.size) == notation.has_comment(text)

  for at in 1..text.size {
    if text[at] == '#' and text[at - 1] is ' ' | '\t' { return text[..at] }
  }

  text
}

// Whether a line that starts like this has nothing but a comment.
fn is_comment(start: Str) -> Bool {
  claim result == notation.is_comment(start)

  kept = before_comment(start)
  byte_order.trim_marks(start).starts_with("#") or (kept.size < start.size and kept.is_blank())
}

// An ABC book's printed lines have to read back, so a # inside a title such as "Reel #2 (no. 7)"
// doesn't start a comment.
fn is_from_book(title: Str) -> Bool { title.ends_with(")") and title.contains(" (no. ") }

// A backslash keeps the line for "#9 Reel (no. 4)" from being a comment. If such a title already
// has backslashes before its #, it gets one more, so that it reads back too.
fn needs_backslash(title: Str) -> Bool {
  is_from_book(title) and is_comment(title.replace("\\", ""))
}

// Returns none for a line that's blank, or has nothing but a comment.
pub fn parse_line(line: Str) -> Tune? {
  claim if succeeds {
    if result is some(tune) {
      notation.line_spells(line, tune.notes) and not notation.has_stray_sharp(line)
    } else {
      line.is_blank() or notation.is_comment(line.cut(':').0)
    }
  }

  // A comment is skipped, whatever it holds.
  claim if notation.is_comment(line.cut(':').0) { succeeds and result is none }

  // A good line is never refused.
  claim if fails and line.cut(':') is (name, some(typed)) {
    name.is_blank()
      or not notation.is_title(name)
      or notation.has_mistake(notation.before_comment(typed))
      or notation.has_stray_sharp(line)
  }

  (head, tail) = line.cut(':')
  if line.is_blank() or is_comment(head) { return none }
  rest = tail else fail Problem.no_title
  is_colon_in_comment = before_comment(head).size < head.size and not is_from_book(head)
  if head.is_blank() or is_colon_in_comment { fail Problem.no_title }
  kept = before_comment(rest)
  notes = melody.parse(kept) catch note { fail Problem.bad_note(note) }
  if kept.size < rest.size and melody.is_all_notes(before_comment(rest[kept.size + 1..])) {
    fail Problem.stray_sharp
  }

  title = byte_order.trim_marks(head).trim()
  Tune { title: if needs_backslash(title) { title.trim_prefix("\\") } else { title }, notes }
}

pub fn parse(text: Str) -> List<Tune> {
  var tunes = List<Tune>()
  for index, line in text.lines() {
    parsed = parse_line(line) catch problem { fail BadLine { number: index + 1, problem } }
    if parsed is some(tune) { tunes.push(tune) }
  }

  tunes
}

pub fn Tune.line(self) -> Text {
  escape = if needs_backslash(@title) { "\\" } else { "" }
  "{escape}{@title}: {melody.format(@notes)}\n"
}

pub fn format(tunes: [Tune]) -> Text { tunes.map(tune => tune.line()).join("") }
