// Some editors start a file with a byte order mark, which can't be seen.
import ./notation

pub const mark = "\u{feff}"

// Returns the text without the marks that it starts with.
pub fn trim_marks(text: Str) -> Str {
  claim result.bytes == notation.without_byte_order_marks(text)

  var rest = text
  while rest.strip_prefix(mark) is some(after) { rest = after }
  rest
}

// Spells out each mark's bytes, for a message.
pub fn escape_marks(text: Str) -> Text { text.replace(mark, `\xef\xbb\xbf`) }
