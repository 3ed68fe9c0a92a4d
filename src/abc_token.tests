// Leaves out the ignored tokens.
fn tokens(line: Str) -> List<Token> {
  var found = List<Token>(), rest = line.bytes
  while not rest.is_empty() {
    (token, size) = first(rest)
    if token is not :ignored { found.push(token) }
    rest = rest[size..]
  }

  found
}

fn refusal(line: Str) -> Text {
  "{tokens(line).size} tokens" catch e { "{e}" }
}

fn plain(natural: Int) -> Token { :note(Note { accidental: none, natural }) }

test "a note has an accidental, a letter and octave marks" {
  expect tokens("CBb G,c''") == [plain(60), plain(71), plain(83), plain(55), plain(96)]

  accidental = each(-2..=2)
  sign = ["__", "_", "=", "^", "^^"][accidental + 2]
  expect tokens("{sign}F,2-") == [:note(Note { accidental, natural: 53 }), :tie]
}

test "a mistyped note is refused" {
  word = each("^", "^ ", "^^^", "^_", "=^", "==", "^z", "_/", "c,'", "^C',", "=h")
  expect refusal("A {word}") == "\"{word}\" isn't a note"
}

test "any other character is refused" {
  sign = each("#", "h", "I", "X", ",", "'", ":", "]", "}", "&", "+", "`", "\\", "\r", "♭")
  expect refusal("A2{sign} B") == "\"{sign}\" isn't a note, or a sign that can go there"
  expect refusal("A\u{feff}").starts_with(`"\xef\xbb\xbf" isn't`)
}

test "lengths, rests, slurs, tuplets, grace notes, text and marks are ignored" {
  extra = each(
    "2",
    "/",
    "//",
    "3/2",
    ">",
    " < ",
    "z2",
    "x",
    "Z4",
    "(",
    ")",
    "(3",
    "(3:2:3",
    "(3::2",
    "(3::",
    `{g}`,
    `{/^g_a'2}`,
    `"Am [x|"`,
    `""`,
    "!trill!",
    "!D.C. al fine!",
    "~.HLMOPSTuvy",
    "\t",
  )
  expect tokens("A{extra}B") == [plain(69), plain(71)]
}

test "what's opened has to be closed" {
  opener = each("\"", "!", "[", "\{")
  expect refusal("A{opener}B c") == "\"{opener}\" isn't closed on its line"
}

test "a lost closer doesn't hide the notes up to the next one" {
  expect tokens(
    each(`{g AB {a}`, `{g A|B}`, `{F#}`, "!AB|cd!", "[M:3/4 AB [DA]", "[DA B [GB]")
  ) fails Mistake { .. }
}

test "the only inline field with a | is cut time" {
  expect tokens("[M:{each("", " ", " \t")}C|{each("", "  ")}]A") == [:field, plain(69)]

  field =
    each("M:C |", "M:c|", "M:C||", "M:C|A", "M:AC|", "M: |", "m:C|", "L:C|", "K:G AB:|", `r:"|"`)
  expect tokens("[{field}]") fails Mistake { problem: :bar_in_field, .. }
}

test tokens {
  "|"      => [:bar(:single, none)]
  "||"     => [:bar(:double, none)]
  "|]"     => [:bar(:double, none)]
  "[|"     => [:bar(:double, none)]
  "|:"     => [:bar(:repeat_start, none)]
  "||:"    => [:bar(:repeat_start, none)]
  ":|"     => [:bar(:repeat_end, none)]
  ":||"    => [:bar(:repeat_end, none)]
  ":|]"    => [:bar(:repeat_end, none)]
  "::"     => [:bar(:repeat_end_and_start, none)]
  ":|:"    => [:bar(:repeat_end_and_start, none)]
  ":||:"   => [:bar(:repeat_end_and_start, none)]
  "(3:|"   => [:bar(:repeat_end, none)]
  "|1"     => [:bar(:single, :first)]
  ":|2-"   => [:bar(:repeat_end, :second), :tie]
  "|[1 [2" => [:bar(:single, none), :ending(:first), :ending(:second)]
  "[DA]2"  => [:chord]
  "[K:G]"  => [:field]
}

test "other endings and repeat signs are refused" {
  ending = each("|3", "[0", ":|12", "|01", "|1,2", "[1-3", "| 1", "|:1")
  expect refusal("A{ending} B") == "\"{ending}\" isn't a first or second ending"
  expect tokens(each("|::", "::|", ":::", "[|:", "[|]")) fails Mistake { problem: :unknown, .. }
}

test "a field starts with a letter and a colon, unless a repeat does" {
  expect starts_field(each("K:G", "w: words", "T:"))
  expect not starts_field(each("A:|", "A::B", " K:G", "+:more", "K", ""))
}

test "a comment starts at a percent sign outside quotes" {
  expect without_comment(`AB "50%" c % "d" % e`) == `AB "50%" c`.bytes
  expect without_comment(`T:The 12" Reel % a comment`) == `T:The 12" Reel`.bytes
  expect without_comment(each("%%staves", " % a comment", " \r")).is_empty()
}
