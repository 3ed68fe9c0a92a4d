// Returns a line for each tune, or else for each mistake.
fn listed(book: [u8]) -> List<Text> {
  parse_book(book).map(tune => "{tune.title}: {melody.format(tune.notes)}") catch refusal {
    match refusal {
      :no_tunes => ["no tunes"]
      :bad_lines(lines) => lines.map(line => "{line}")
    }
  }
}

test "a tune runs from its X: line to the next, or to a blank line" {
  book = "Some # words\nX:1\nK:C\nAB\n% a comment\nc\nX:2\nK:G\nF\n \t\nG # \"\nX:|\nX:3\nK:C\nF"
  expect listed(
    each("", "\u{feff}") + book.replace("\n", each("\n", "\r\n")) + each("", "\r", "\n")
  ) == ["Untitled (no. 1): A B c", "Untitled (no. 2): F#", "Untitled (no. 3): F"]
}

test "nothing carries over from one tune to the next" {
  expect listed("X:1\nT:One\nK:G\n|:^c-\nX:2\nK:C\ncF:|")
    == ["One (no. 1): c#", "Untitled (no. 2): c F c F"]
  expect listed("K:G\nX:1\nK:G\nA\nX:2\nA") == [
    `line 1: "K:G" is outside any tune, so an X: line may be missing`,
    `line 6: "A" is music before the K: field`,
  ]
}

fn title_of(header: Str) -> Text { parse_book(header)[0].title }

test title_of {
  "X: 12 \nT: The Kesh \nT:Kerrigan's"        => "The Kesh (no. 12)"
  "\u{feff}X:1:2\nT:Keys: a study"            => "Keys; a study (no. 1;2)"
  "X:7 % a comment\nT:\"100%\" Två % another" => "\"100%\" Två (no. 7)"
  "X:\nT:\nT:Second"                          => "Untitled (no. )"
}

test "a title is never lost to a comment when its printed line is read back" {
  pieces = ["", "#", " ", "\t", "\\", "x", "\u{a0}", "\u{feff}"]
  name = each(pieces) + each(pieces) + each(pieces)
  for reference in ["1", "#1"] {
    tunes = parse_book("X:{reference}\nT:{name}\nK:C\nAB")
    printed = collection.format(tunes)

    // A line loses the byte order marks that it starts with.
    var title = tunes[0].title[..]
    while printed.starts_with("\u{feff}") and title.starts_with("\u{feff}") { title = title[3..] }
    expected = [Tune { title: title.trim(), notes: tunes[0].notes }]
    expect collection.parse(printed) == expected and collection.parse("\n" + printed) == expected
  }
}

test "each bad tune's first mistake is named" {
  book = "X:1\nK:D\nDF#A|\nh\n\nX:2\nK:D\nDFAd|\nX:3\nK:D\nDF\"Em GA|\nBc\"d|\nX:4\nK:H\nV:1\n"
  expect listed(book) == [
    `line 3: "#" isn't a note, or a sign that can go there`,
    `line 11: """ isn't closed on its line`,
    `line 14: "K:H" isn't a known key`,
  ]
}

test "a book needs a tune" {
  expect listed(each("", "\u{feff}", "%abc-2.1\n", "T:No number\nABc\n")) == ["no tunes"]
  expect listed("T:No number\nK:G\nABc\n")
    == [`line 2: "K:G" is outside any tune, so an X: line may be missing`]
}

test "a tune isn't lost to a byte order mark, or to carriage returns" {
  expect listed("X:1\nK:C\nA\n" + each("\n", "%\n") + "\u{feff}X:2\nK:C\nB")
    == [`line 5: "\xef\xbb\xbf" isn't a note, or a sign that can go there`]
  expect listed("X:1\rK:C\rA\r") == ["line 1: \"\r\" doesn't end a line without a line feed"]
}

test "only the text that's ignored may be in another encoding" {
  in_latin_1 = "?\nX:1\nC:?\nK:C\n\"?\"A % ?\n" + each("", "T:?", "?")
  found = listed(in_latin_1.bytes.map(byte => if byte == '?' { 0xe9 } else { byte }))
  if in_latin_1.ends_with("\n") {
    expect found == ["Untitled (no. 1): A"]
  } else {
    expect found is [mistake] and mistake.starts_with("line 6: ")
  }
}

test "a fragment is read to its end" {
  typed = "|:Bb F:|\r\n\nX:1\nK:C % a comment\nF\n"
  expect melody.format(parse_fragment(typed, 1)) == "B b F# B b F# F"
}

test "whatever slip is made in an X: line, every tune is read or the book is refused" {
  (start, end) = each((0, 0), (0, 1), (0, 2), (0, 3), (1, 1), (1, 2), (2, 2), (2, 3))
  (before, after) = each(("", "\nX:3\nK:C\nc"), ("X:1\nK:C\nc\n\n", ""))
  for slip in [""] + List.filled_by(256, code => "{Char(u8(code))}") {
    book = before + "X:2"[..start] + slip + "X:2"[end..] + "\nT:Two\nK:C\nAB\n" + after
    tunes = parse_book(book) catch _ { continue }
    expect tunes.size == 2 and tunes.any(tune => tune.notes == [69, 71])
  }
}

// Three lines of a book, and which of them is to be named.
table Stretch | typed: Str                | bad_line: Int? {
  tune        | "X:1\nK:C\nK:G"           | none
  bad_tune    | "X:1\nK:C\nh"             | 3
  text        | "%K:G\nSee K:G\nk:G AB|"  | none
  pasted      | "K:G\nAB|\nT:Late"        | 1
  indented    | " X:1\n \tK:H % odd\n AB" | 2
  unmarked    | "X\nT:\nK:"               | 3
}

test "each K: line outside a tune is named, in order with the bad tunes" (
  stretches: List<Stretch>,
) {
  book = stretches.map(stretch => stretch.typed + "\n\n").join("").replace("\n", each("\n", "\r\n"))
  var expected = List<Int>()
  for at, stretch in stretches {
    if stretch.bad_line is some(number) { expected.push(4 * at + number) }
  }

  if not expected.is_empty() {
    expect parse_book(book) fails Refusal.bad_lines(lines)
      and lines.map(line => line.number) == expected
  } else if stretches.has(:tune) {
    expect parse_book(book).size == stretches.count(stretch => stretch is :tune)
  } else {
    expect parse_book(book) fails Refusal.no_tunes
  }
}
