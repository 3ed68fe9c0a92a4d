// Byte order marks, in a fragment and in a file of tunes.
import server/scenarios { CommandResult, run_command }
import ../main { no_match, refusal, run_with_book, with_tool }

const saved_book = "Scale: D E F# G A B c# d\nArpeggio: G B d g e c A F#\n"

const arpeggio = """
  1. Arpeggio
     scores 14 of 14, for your notes 1-8 and its notes 1-8

     yours  D  F# A  d  B  G  E  C#
     tune   G  B  d  g  e  c  A  F#
     points    +2 +2 +2 +2 +2 +2 +2

  """

test "a saved fragment may start with a byte order mark" with scenarios {
  with_tool(() => {
    tunes = each("", "\u{feff}") + saved_book
    input = each("\u{feff}D F# A d B G E C#\n", "\u{feff}\r\n| D F# A d |\r\nB G E C# |\r\n")
    expect run_with_book(tunes, "find --tunes book --top 1", input)
      == CommandResult { stdout: arpeggio }
  })
}

const joined_reel = """
  1. Joy
     scores 8 of 10, for your notes 1-5 and its notes 1-5

     yours  A  F# D  F# A
     tune   A  F# D  F# A
     points    +2 +2 +2 +2

  """

test "a byte order mark is ignored at the start of any line of tunes" with scenarios {
  joined = "\u{feff}Octaves: G, G g\n\u{feff}# Old version: A F# D F# A B\n"
    + each("", "\u{feff}# Reels\r\n\u{feff}\r\n")
    + "\u{feff}\u{feff}Joy: A F# D F# A d\n"
  with_tool(() => {
    expect run_with_book(joined, "find --tunes book 'A F# D F# A B'")
      == CommandResult { stdout: joined_reel }
  })
}

test "any other byte order mark is refused, and shown" with scenarios {
  with_tool(() => {
    command = "find --tunes book --top 1"
    expect run_command(command, input: "\u{feff}\u{feff}D F# A d\n")
      == refusal(`note 1, "\xef\xbb\xbfD", isn't a note`)
    expect run_command(command, input: "\u{feff}D F#\n\u{feff}A d\n")
      == refusal(`note 3, "\xef\xbb\xbfA", isn't a note`)
    expect run_command("{command} \u{feff}D F# A d")
      == refusal(`note 1, "\xef\xbb\xbfD", isn't a note`)
    expect run_with_book(saved_book + "Pasted: D \u{feff}E F#\n", "{command} D F# A d")
      == refusal(`book: line 3: note 2, "\xef\xbb\xbfE", isn't a note`)
  })
}

// What a word may be made of, and how a message shows it.
table Piece | typed: Str | shown: Str {
  note      | "D"        | "D"
  sharp     | "#"        | "#"
  accented  | "é"        | "é"
  control   | "\u{1}"    | `\x01`
  mark      | "\u{feff}" | `\xef\xbb\xbf`
}

test "a mark at the start of standard input changes no answer" (words: List<List<Piece>>)
    with scenarios {
  typed = words.map(word => word.map(piece => piece.typed).join("")).join(" ")
  input = each("", "A B c# ") + if typed.starts_with("\u{feff}") { " " + typed } else { typed }
  with_tool(() => {
    expect run_command("find --tunes book", input: "\u{feff}" + input)
      == run_command("find --tunes book", input: input)
  })
}

test "a word with a mark anywhere in it is refused, and shown in full" (
  before: List<Piece>,
  after: List<Piece>,
) with scenarios {
  pieces = before + [:mark] + after
  word = pieces.map(piece => piece.typed).join("")
  message = "note 2, \"{pieces.map(piece => piece.shown).join("")}\", isn't a note"
  with_tool(() => {
    expect run_command("find", input: "A {word} B") == refusal(message)
    expect run_command("find A '{word}' B") == refusal(message)

    // In a file, a word that starts with # is a comment, which leaves a tune of one note.
    expect run_with_book("Pasted: A {word} B", "find --tunes book A B")
      == if word.starts_with("#") { no_match } else { refusal("book: line 1: {message}") }
  })
}
