// What can be wrong with ABC, in a token, in a tune's music or fields, or in a book.
import ./melody

pub table Problem | message: Str {
  unknown         | "isn't a note, or a sign that can go there"
  not_a_note      | "isn't a note"
  unclosed        | "isn't closed on its line"
  unknown_ending  | "isn't a first or second ending"
  out_of_range    | "is outside a piano's range"
  in_chord        | "can't be in a chord"
  bar_in_field    | "has a bar line in a field, so a ] may be missing"
  empty_chord     | "is a chord with no notes"
  unknown_key     | "isn't a known key"
  before_key      | "is music before the K: field"
  outside_tune    | "is outside any tune, so an X: line may be missing"
  voice           | "starts a voice, and voices can't be read"
  not_utf8        | "isn't UTF-8"
  not_a_line_end  | "doesn't end a line without a line feed"
}

// `typed` is the text that the problem's message is about.
pub data Mistake { typed: Text, problem: Problem }

pub fn Mistake.new(typed: [u8], problem: Problem) -> Mistake {
  Mistake { typed: typed.utf8_lossy(), problem }
}

Mistake is Shown {
  fn text(self) -> Text { "{melody.quoted(@typed)} {@problem.message}" }
}
