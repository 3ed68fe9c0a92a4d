test "reads a tune from each line" {
  expect parse("The Open Strings: G, D | A e\r\n\n  Silence :\n") == [
    Tune { title: "The Open Strings", notes: [55, 62, 69, 76] },
    Tune { title: "Silence", notes: [] },
  ]
}

test "a line needs a title" {
  expect parse("Good: D E\n\n" + each("D E F#", " : D E")) fails BadLine {
    number: 3,
    problem: :no_title,
  }
}

test "a bad note is reported with its line" {
  message = "{parse("Good: D E\nBad: D E :| F#").size}" catch e { "{e}" }
  expect message == "line 2: note 3, \":\", isn't a note"
}

test "a tune reads back from its line" (notes: List<Pitch>) {
  tune = Tune { title: "Rory's Reel", notes }
  expect parse(tune.line()) == [tune]
}

test start_of {
  ""                => :blank
  "\u{feff} \u{a0}" => :blank
  "\u{feff}#Joy"    => :comment
  " \t# Joy"        => :comment
  "#9 Reel (no. 4)" => :comment
  "Reel in F#"      => :title
  "Reel #2 (no. 7)" => :title
  "Reel #2"         => :title_then_comment
}

// Returns the line as it would be printed, or else its mistake.
fn reread(line: Str) -> Text {
  format(parse(line)).trim_end() catch e { "{e}" }
}

const no_title = "line 1: expected a title, a colon and then notes"

const stray_sharp = "line 1: a sharp goes straight after its letter, "
  + "and a comment needs a word that isn't a note"

test reread {
  "In F#: F# A # from: Tuesday # B" => "In F#: F# A"
  "A: B\t#h\r\n"                    => "A: B"
  "A: # B part"                     => "A:"
  "A: B ## c"                       => "A: B"
  "A: B # c#, d# h"                 => "A: B"
  "A: B\t#c\r\n"                    => stray_sharp
  "A: # B"                          => stray_sharp
  "A: B # # in D"                   => stray_sharp
  "A: B # c#, d#\t#h"               => stray_sharp
  "A: B # c''''"                    => stray_sharp
  "A: H # B"                        => `line 1: note 1, "H", isn't a note`
  "A: B #\rC: D"                    => "A: B"
  "#A: B"                           => ""
  " \t# A: B"                       => ""
  "\u{feff}#A: B"                   => ""
  "\u{feff}\u{feff}#A"              => ""
  "\u{feff}\u{feff} A\u{feff}: B"   => "A\u{feff}: B"
  "\u{feff}\u{feff}: B"             => no_title
  "Reel #2: A B"                    => no_title
  ": A # B"                         => no_title
  "A:# B"                           => `line 1: note 1, "#", isn't a note`
  "A: B|# c"                        => `line 1: note 2, "#", isn't a note`
  "A: B\u{a0}# c"                   => "line 1: note 1, \"B\u{a0}#\", isn't a note"
}

test "a # inside an ABC book's title isn't a comment, but the tune can still be set aside" {
  line = "Reel #2 (no. 7): A B # in G"
  expect parse(line) == [Tune { title: "Reel #2 (no. 7)", notes: [69, 71] }]
  expect parse(each("#", "# ", " #", "\t# ", "\u{feff}#") + line).is_empty()
  expect parse("Reel #2 (no. 7): A B # c") fails BadLine { number: 1, problem: :stray_sharp }
}

test "only an ABC book's title loses a backslash" {
  expect parse(`\#9 (no. 4):`)[0].title == "#9 (no. 4)"
  title = each(`\#9`, `\9 (no. 4)`, `Reel \#9 (no. 4)`)
  expect parse("{title}:")[0].title == title
}

test "a sharp that strays from its letter never loses a note" (
  before: List<Pitch>,
  after: List<Pitch>,
) {
  slip = each("F #", "F\t#", "#F", "#F,", "F #|", "F # #")
  comment = each("", "\r", " # from Tuesday", "\t#in D")
  line = "Joy: {melody.format(before)} {slip} {melody.format(after)}{comment}"
  expect parse("Good: D E\n{line}\n") fails BadLine { number: 2, .. }
}
