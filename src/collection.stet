// A collection of tunes, as text: each line is a title, a colon and the tune's notes. It may
// end in a comment, or be nothing but one.
//
// Any line may start with byte order marks, so that files that start with one can be joined.
import ./byte_order
import ./melody { BadNote, Pitch }
import ./notation

pub data Tune { title: Text, notes: List<Pitch> }

pub type Problem = no_title | bad_note(BadNote) | stray_sharp
pub data BadLine { number: Int, problem: Problem }

BadLine is Shown {
  fn text(self) -> Text {
    match @problem {
      :no_title => "line {@number}: expected a title, a colon and then notes"
      :bad_note(note) => "line {@number}: {note}"
      :stray_sharp => "line {@number}: a sharp goes straight after its letter, "
        + "and a comment needs a word that isn't a note"
    }
  }
}

// Cuts at the first # that follows a space or a tab. Returns what's before it, and what's after it
// if there is one.
fn cut_comment(text: Str) -> (Str, Str?) {
  claim result.0.bytes == notation.before_comment(text)
  claim (result.1 is not none) == notation.has_comment(text)
  claim if result.1 is some(comment) { comment.bytes == text.bytes[result.0.size + 1..] }

  for at in 1..text.size {
    if text[at] == '#' and text[at - 1] is ' ' | '\t' { return (text[..at], text[at + 1..]) }
  }

  (text, none)
}

// What a line starts with, going by its *head*: the text before its first colon, or else all of it.
pub type Start =
  | blank
  | comment
  | title
  | title_then_comment  // Any colon is in the comment, and so doesn't end the title.

pub fn start_of(head: Str) -> Start {
  claim (result is :comment) == notation.is_comment(head)
  claim (result is :title) == (notation.is_title(head) and not head.is_blank())
  claim if result is :blank { head.is_blank() }

  if byte_order.trim_marks(head).starts_with("#") { return :comment }
  (kept, comment) = cut_comment(head)
  proof utf8_chars_cut(head, kept.size)  // The head is only blank if what's kept is.
  if kept.is_blank() and comment is none { return :blank }
  if kept.is_blank() { return :comment }
  if comment is none or is_from_book(head) { :title } else { :title_then_comment }
}

// An ABC book's printed lines have to read back, so a # inside a title such as "Reel #2 (no. 7)"
// doesn't start a comment.
fn is_from_book(title: Str) -> Bool { title.ends_with(")") and title.contains(" (no. ") }

// A book's title such as "#9 Reel (no. 4)" would make its line a comment, so `Tune.line` puts a
// backslash before it, and `read_title` takes that off.
//
// One asks about the title without that backslash, and the other with it. To give both the same
// answer, this ignores all backslashes. So "\#9 Reel (no. 4)" gets a second, and reads back too.
fn needs_backslash(title: Str) -> Bool {
  is_from_book(title) and start_of(title.replace("\\", "")) is :comment
}

fn read_title(head: Str) -> Str {
  title = byte_order.trim_marks(head).trim()
  if needs_backslash(title) { title.trim_prefix("\\") } else { title }
}

// Reads what follows a title's colon, up to any comment.
fn read_notes(typed: Str) -> List<Pitch> {
  (kept, comment) = cut_comment(typed)
  notes = melody.parse(kept) catch note { fail Problem.bad_note(note) }
  if comment is some(jotted) and may_be_stray_sharp(jotted) { fail Problem.stray_sharp }
  notes
}

// "D F # A" would lose its last note to a comment. So a comment needs a word that isn't a note,
// before any second comment.
fn may_be_stray_sharp(comment: Str) -> Bool { melody.is_all_notes(cut_comment(comment).0) }

// Returns none for a line that's blank, or has nothing but a comment.
pub fn parse_line(line: Str) -> Tune? {
  claim if succeeds {
    if result is some(tune) {
      notation.line_spells(line, tune.notes) and not notation.has_stray_sharp(line)
    } else {
      line.is_blank() or notation.is_comment(line.cut(':').0)
    }
  }

  // A comment is skipped, whatever it holds.
  claim if notation.is_comment(line.cut(':').0) { succeeds and result is none }

  // A good line is never refused.
  claim if fails and line.cut(':') is (name, some(typed)) {
    name.is_blank()
      or not notation.is_title(name)
      or notation.has_mistake(notation.before_comment(typed))
      or notation.has_stray_sharp(line)
  }

  (head, tail) = line.cut(':')
  match (start_of(head), tail) {
    (:comment, _) | (:blank, none) => none
    (:title, some(typed)) => Tune { title: read_title(head), notes: read_notes(typed) }
    (:blank, some(_)) | (:title, none) | (:title_then_comment, _) => fail Problem.no_title
  }
}

pub fn parse(text: Str) -> List<Tune> {
  var tunes = List<Tune>()
  for index, line in text.lines() {
    parsed = parse_line(line) catch problem { fail BadLine { number: index + 1, problem } }
    if parsed is some(tune) { tunes.push(tune) }
  }

  tunes
}

pub fn Tune.line(self) -> Text {
  escape = if needs_backslash(@title) { "\\" } else { "" }
  "{escape}{@title}: {melody.format(@notes)}\n"
}

pub fn format(tunes: [Tune]) -> Text { tunes.map(tune => tune.line()).join("") }
