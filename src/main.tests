// These tests run the real main on a simulated machine.
import sim
import server/scenarios { CommandResult, main_host, run_command, write_file }

const book = """
  Upstairs: C D E F G A B c
  Downstairs: c B A G | F# E D C
  The Arpeggio: G, G, B, D G D B, G,
  Upstairs Again: D E F# G A B c# d
  """

fn with_tool(scene: fn()) {
  files = [("book", book), ("empty", "")]
  scenarios.run(main, autostart: false, files: files.map(x => (x.0, x.1.bytes)), scene)
}

// Writes each file, given as its name and its text, and then runs the command.
fn run_with_files(files: [(Text, Text)], command: Str, input: Str = "") -> CommandResult {
  for (name, text) in files { write_file(name, text) }
  run_command(command, input: input)
}

fn run_with_book(text: Str, command: Str, input: Str = "") -> CommandResult {
  run_with_files([("book", text)], command, input)
}

fn refusal(message: Str) -> CommandResult {
  CommandResult { exit_code: 2, stderr: "fiddle: {message}\n" }
}

const no_match = CommandResult {
  exit_code: 1,
  stderr: "fiddle: no tune has any of those intervals\n",
}

const two_scales = """
  1. Upstairs
     scores 8 of 8, for your notes 1-5 and its notes 1-5

     yours  A  B  c# d  e
     tune   C  D  E  F  G
     points    +2 +2 +2 +2

  2. Upstairs Again
     scores 8 of 8, for your notes 1-5 and its notes 1-5

     yours  A  B  c# d  e
     tune   D  E  F# G  A
     points    +2 +2 +2 +2

  """

test "lists the tunes that match, from arguments or standard input" with scenarios {
  with_tool(() => {
    expect run_command("find --tunes book A B c# d e") == CommandResult { stdout: two_scales }
    expect run_command("find --tunes book", input: "A B c# d |\ne\n")
      == CommandResult { stdout: two_scales }
  })
}

test "--top shortens the list" with scenarios {
  with_tool(() => {
    listed = run_command("find --tunes book --top 1 A B c# d e").stdout
    expect listed.lines() == two_scales.lines()[..6]
    expect run_command("find --tunes book --top 0 A B").exit_code == 2
  })
}

test "says so if nothing matches" with scenarios {
  with_tool(() => {
    expect run_command("find C, c --tunes " + each("book", "empty")) == no_match
  })
}

test "bad input is refused" with scenarios {
  with_tool(() => {
    expect run_command("find D H") == refusal("note 2, \"H\", isn't a note")
    expect run_command("find D") == refusal("a fragment needs at least two notes")
    expect run_command("find", input: "") == refusal("a fragment needs at least two notes")
    expect run_command("find D E --tunes x") == refusal("\"x\": no such file or folder")
    expect run_with_book("Good: D E\nBad: D H\n", "find D E --tunes book")
      == refusal("book: line 2: note 2, \"H\", isn't a note")
    expect run_command("find D E --tunes book --seed 2")
      == refusal("--seed can't be used with --tunes (see --help)")
  })
}

const main_help = """
  usage: fiddle COMMAND
  Finds the fiddle tunes that are most like a half-remembered fragment, in any key.
    find [NOTES...]  look up notes such as "D F# A d | B G", or standard input's
    demo             look up some altered fragments of the invented tunes
    tunes            print the invented tunes, or an ABC book's
    -h, --help

  """

const find_help = """
  usage: fiddle find [options] [NOTES...]
  look up notes such as "D F# A d | B G", or standard input's
    -n, --top N   how many tunes to list (at least 1) (5 by default)
    --tunes FILE  search this file, which has a line "Title: notes" for each tune
    --abc FILE    search this tunebook, which is in ABC notation
    --seed N      which tunes to invent if there's no file (1 by default)
    --key KEY     read the notes as ABC music in this key, such as D or Ador
    -h, --help

  """

test "prints the help" with scenarios {
  with_tool(() => {
    expect run_command("--help") == CommandResult { stdout: main_help }
    expect run_command("find --help") == CommandResult { stdout: find_help }
  })
}

const saved_book = "Scale: D E F# G A B c# d\nArpeggio: G B d g e c A F#\n"

const arpeggio = """
  1. Arpeggio
     scores 14 of 14, for your notes 1-8 and its notes 1-8

     yours  D  F# A  d  B  G  E  C#
     tune   G  B  d  g  e  c  A  F#
     points    +2 +2 +2 +2 +2 +2 +2

  """

test "a saved fragment may start with a byte order mark" with scenarios {
  with_tool(() => {
    tunes = each("", "\u{feff}") + saved_book
    input = each("\u{feff}D F# A d B G E C#\n", "\u{feff}\r\n| D F# A d |\r\nB G E C# |\r\n")
    expect run_with_book(tunes, "find --tunes book --top 1", input)
      == CommandResult { stdout: arpeggio }
  })
}

test "any other byte order mark is refused, and shown" with scenarios {
  with_tool(() => {
    command = "find --tunes book --top 1"
    expect run_command(command, input: "\u{feff}\u{feff}D F# A d\n")
      == refusal(`note 1, "\xef\xbb\xbfD", isn't a note`)
    expect run_command(command, input: "\u{feff}D F#\n\u{feff}A d\n")
      == refusal(`note 3, "\xef\xbb\xbfA", isn't a note`)
    expect run_command("{command} \u{feff}D F# A d")
      == refusal(`note 1, "\xef\xbb\xbfD", isn't a note`)
    expect run_with_book(saved_book + "Pasted: D \u{feff}E F#\n", "{command} D F# A d")
      == refusal(`book: line 3: note 2, "\xef\xbb\xbfE", isn't a note`)
  })
}

// What a word may be made of, and how a message shows it.
table Piece | typed: Str | shown: Str {
  note      | "D"        | "D"
  sharp     | "#"        | "#"
  accented  | "é"        | "é"
  control   | "\u{1}"    | `\x01`
  mark      | "\u{feff}" | `\xef\xbb\xbf`
}

test "a mark at the start of standard input changes no answer" (words: List<List<Piece>>)
    with scenarios {
  typed = words.map(word => word.map(piece => piece.typed).join("")).join(" ")
  input = each("", "A B c# ") + if typed.starts_with("\u{feff}") { " " + typed } else { typed }
  with_tool(() => {
    expect run_command("find --tunes book", input: "\u{feff}" + input)
      == run_command("find --tunes book", input: input)
  })
}

test "a word with a mark anywhere in it is refused, and shown in full" (
  before: List<Piece>,
  after: List<Piece>,
) with scenarios {
  pieces = before + [:mark] + after
  word = pieces.map(piece => piece.typed).join("")
  message = "note 2, \"{pieces.map(piece => piece.shown).join("")}\", isn't a note"
  with_tool(() => {
    expect run_command("find", input: "A {word} B") == refusal(message)
    expect run_command("find A '{word}' B") == refusal(message)

    // In a file, a word that starts with # is a comment, which leaves a tune of one note.
    expect run_with_book("Pasted: A {word} B", "find --tunes book A B")
      == if word.starts_with("#") { no_match } else { refusal("book: line 1: {message}") }
  })
}

const find_scale = "find --tunes book A B c# d e"

// The file keeps its time, as it does after a write through a mapping, or in one tick of the clock.
fn overwrite_book(text: Str) {
  main_host().edit_disk(disk => { disk.files["book"] = text.bytes })
}

const most_operations = 16

// Looks up the scale in `book`, which becomes `edited` just before that file operation.
fn find_during_edit(edited: Str, operation: Int) -> CommandResult {
  overwrite_book(book)
  (answer, change) = sim.pause_at_file_operation(
    operation,
    1m,
    () => run_command(find_scale),
    _ => overwrite_book(edited),
  )

  if operation == most_operations { expect change is none }  // So no operation was left out.
  answer
}

test "a listed tune may be corrected during the search" with scenarios {
  with_tool(() => {
    answer = find_during_edit(book.replace("C D E F G", "C D E D G"), each(1..=most_operations))
    expect answer == CommandResult { stdout: two_scales } or answer == run_command(find_scale)
  })
}

fn line_around(text: Str, at: Size) -> Str {
  start = text[..at].find_last('\n').map(end => end + 1) else 0
  text[start..].cut('\n').0
}

test "an edit during a search never crashes it, or lists a tune that wasn't there" with scenarios {
  // One byte is overwritten, or is moved to either end, which shifts the lines in between.
  at = each(0..book.size)
  (before, byte, after) = (book[..at], book[at..at + 1], book[at + 1..])
  edited = if each(false, true) {
    before + each("e", ":", " ", "\n") + after
  } else {
    each(byte + before + after, before + after + byte)
  }

  // The old file's ranking may be shown with the whole lines that are now in its tunes' places.
  second = book.find_bytes("Upstairs Again") else panic("it's in the book")
  listed = line_around(edited, 0) + "\n" + line_around(edited, second)
  with_tool(() => {
    expected = [book, edited[..], listed[..]].map(text => run_with_book(text, find_scale))
    for operation in 1..=most_operations {
      expect expected.has(find_during_edit(edited, operation))
    }
  })
}

test "a file is read again if one of its reads fails" with scenarios {
  with_tool(() => {
    call = each(0..most_operations)
    main_host().edit_disk(disk => { disk.failing_calls = [call] })
    expect run_command(find_scale) == CommandResult { stdout: two_scales }
  })
}

const session_book = """
  %abc-2.1
  Tunes from the Tuesday session

  X:1
  T:Soldier's Joy
  T:The King's Head
  R:reel
  M:4/4
  L:1/8
  K:D
  |:FG|"D"AFDF AFDF|A2d2 d2cB|AFDF AFDF|"A7"G2E2 E2FG|
  AFDF AFDF|A2d2 d2fg|afdf gece|d2d2 d2:| % the first part

  X: 12
  T: The Kesh
  M:6/8
  K:Gmaj
  |:~G3 GAB|~A3 ABd|edd gdd|edB dBA|
  ~G3 GAB|~A3 ABd|edd gdB|1 AGF G2D:|2 AGF G2A||

  """

test "prints an ABC book's tunes as they're played" with scenarios {
  joy = "F# G A F# D F# A F# D F# A d d c# B A F# D F# A F# D F# G E E F# G "
    + "A F# D F# A F# D F# A d d f# g a f# d f# g e c# e d d d"
  kesh = "G G A B A A B d e d d g d d e d B d B A G G A B A A B d e d d g d B A G F# G"
  with_tool(() => {
    expect run_with_book(session_book, "tunes --abc book") == CommandResult {
      stdout: "Soldier's Joy (no. 1): {joy} {joy}\nThe Kesh (no. 12): {kesh} D {kesh} A\n",
    }
  })
}

const keys_book = """
  X:1
  T:Keys: a study
  K:Ador
  FCGB|
  K:Bb
  BEAe|[K:E Mixolydian]FCGD|[K:F#m]FCGD|[K:none]FB|
  X:2
  K:D
  =cCc'|c^GgG,|G_B=B^^F__E|FE^A[K:G]A|

  """

const keys_played = """
  Keys; a study (no. 1): F# C G B Bb Eb A eb F# C# G# D F# C# G# D F B
  Untitled (no. 2): c C c' c# G# g# G#, G Bb B G D F# E Bb A

  """

const marks_book = """
  X:7
  T:Marks
  K:G
  A2-A B-c ^c-|c c d-^d|\{^g}g>f (3efg (AB) z2 .D/E/|\\
  w: these are words
  % a comment doesn't end the tune
  "Em"!trill!E3/2 [G,D]2 [gB] uTA vB [M:3/4] x Z|]

  """

const repeats_book = """
  X:1
  T:No opening sign
  K:C
  CD|EF:|GA:|

  X:2
  T:Back to back
  K:C
  C|:DE::FG:||:AB:|c|]

  X:3
  T:Endings
  K:C
  |:CD|[1 EF:|[2 GA||Bc|1 d:|2 e|]

  X:4
  T:Double bars
  K:C
  CD||EF:|G|:A||B:|

  X:5
  T:As written
  K:G
  |:F=F[K:F]B|F^F:|F|]

  """

const repeats_played = """
  No opening sign (no. 1): C D E F C D E F G A G A
  Back to back (no. 2): C D E D E F G F G A B A B c
  Endings (no. 3): C D E F C D G A B c d B c e
  Double bars (no. 4): C D E F E F G A B A B
  As written (no. 5): F# F Bb F F# F# F Bb F F# F

  """

test "plays a book's keys, marks and repeats" with scenarios {
  with_tool(() => {
    expect run_with_book("\u{feff}" + keys_book.replace("\n", "\r\n"), "tunes --abc book")
      == CommandResult { stdout: keys_played }
    expect run_with_book(marks_book, "tunes --abc book")
      == CommandResult { stdout: "Marks (no. 7): A B c c# c d eb g f# e f# g A B D E E D g A B\n" }
    expect run_with_book(repeats_book, "tunes --abc book")
      == CommandResult { stdout: repeats_played }
  })
}

const bad_book = "X:1\nT:Sharp sign\nK:D\nDF#A|\n\nX:2\nT:Good\nK:D\nDFAd|\n\n"
  + "X:3\nT:Open quote\nK:D\nDF\"Em GA|\nBc\"d|\n"

const bad_book_errors = """
  fiddle: book: line 4: "#" isn't a note, or a sign that can go there
  fiddle: book: line 14: "\"" isn't closed on its line

  """

test "a bad ABC book is refused" with scenarios {
  with_tool(() => {
    command = each("tunes", "find D F# A d")
    expect run_with_book(bad_book, "{command} --abc book")
      == CommandResult { exit_code: 2, stderr: bad_book_errors }
    expect run_command("{command} --abc empty")
      == refusal("empty: there are no tunes, which start with X:")
    expect run_command("{command} --abc x") == refusal("\"x\": no such file or folder")
    expect run_command("{command} --abc book --seed 1")
      == refusal("--seed can't be used with --abc (see --help)")
  })
}

const soldiers_joy = """
  1. Soldier's Joy (no. 1)
     scores 24 of 24, for your notes 1-13 and its notes 46-58

     yours  f  d  B  d  c  c  c  E  F  G  E  C  E
     tune   g  e  c# e  d  d  d  F# G  A  F# D  F#
     points    +2 +2 +2 +2 +2 +2 +2 +2 +2 +2 +2 +2

  """

test "searches an ABC book" with scenarios {
  with_tool(() => {
    expect run_with_book(session_book, "find --abc book --top 1 'f d B d c c c E F G E C E'")
      == CommandResult { stdout: soldiers_joy }
    expect run_command("find --abc book --tunes book D E")
      == refusal("--tunes can't be used with --abc (see --help)")
  })
}

// These might not survive being printed in a line and read again.
const odd_titles = [
  "",
  "A: B",
  "\u{feff}Marked",
  "\u{a0}",
  "Tab\tand\rreturn",
  "\u{1b}[31m",
  "| C D",
  "Reel #2",
  "#9 Reel",
  "# Reel",
  "\u{feff}#",
  "\u{feff}\u{feff}#",
  "\u{a0}\t#",
]

test "an ABC book gives what its printed lines do" with scenarios {
  title = odd_titles[each(0..odd_titles.size)]
  abc_book = "X:0\nT: {title}\nK:C\nCDE\nX:\n{repeats_book}\n{session_book}"
  fragment = each("C D E F", "f# g a f# d", "C,, c''")
  with_tool(() => {
    printed = run_with_book(abc_book, "tunes --abc book").stdout
    expect printed.lines().size == 9
    expect run_with_book(abc_book, "find --abc book --top 9 {fragment}")
      == run_with_book(printed, "find --tunes book --top 9 {fragment}")
  })
}

const the_kesh = """
  1. The Kesh (no. 12)
     scores 20 of 20, for your notes 1-11 and its notes 68-78

     yours  f# e  e  a  e  c# B  A  G# A  B
     tune   e  d  d  g  d  B  A  G  F# G  A
     points    +2 +2 +2 +2 +2 +2 +2 +2 +2 +2

  """

test "--key reads the fragment as ABC, for any collection" with scenarios {
  with_tool(() => {
    expect run_command("find --tunes book --key A AB c2 de") == CommandResult { stdout: two_scales }

    input = each("", "\u{feff}") + "fee aec|BAG A2B|\n"
    expect run_with_book(session_book, "find --abc book --key A --top 1", input)
      == CommandResult { stdout: the_kesh }
  })
}

test "a bad key or ABC fragment is refused" with scenarios {
  with_tool(() => {
    expect run_command("find --key G# D E") == refusal(`--key "G#" isn't a known key`)
    expect run_command("find --key D A-A") == refusal("a fragment needs at least two notes")
    expect run_command("find --key D", input: "DE|\nF#G")
      == refusal(`the fragment's line 2: "#" isn't a note, or a sign that can go there`)
    expect run_command("find --key D", input: "\u{feff}\u{feff}DE")
      == refusal(`the fragment's line 1: "\xef\xbb\xbf" isn't a note, or a sign that can go there`)
    expect run_command("find --abc book fee aec") == refusal(`note 1, "fee", isn't a note`)
  })
}

const major_keys = [
  "C", "C#", "Cb", "D", "Db", "E", "Eb", "F", "F#", "G", "Gb", "A", "Ab", "B", "Bb",
]

// A fragment's notes, as steps up the scale.
type Degrees = List<Degree> where it.size <= 12
type Degree = Int where 0 <= it <= 7

// Returns what's listed for those steps of that key's scale, less the rows with the typed notes.
fn listed_in_key(name: Str, degrees: Degrees) -> List<Text> {
  letters = "CDEFGABcdefgab"
  tonic = letters.find(name[0]) else panic("a key starts with a letter")
  typed = ([0, 1] + degrees).map(degree => letters[tonic + degree..tonic + degree + 1]).join("")
  found = run_with_book(repeats_book + "\n" + session_book, "find --abc book --key {name} {typed}")
  expect found.exit_code == 0
  found.stdout.lines()
    .filter(line => not line.contains("yours"))
    .map(line => line.words().list().join(" "))
}

test "a fragment gets the same list in every key" (degrees: Degrees) with scenarios {
  name = major_keys[Sim.below(major_keys.size)]
  with_tool(() => {
    expect listed_in_key(name, degrees) == listed_in_key("C", degrees)
  })
}

const commented_reel = """
  1. Soldier's Joy
     scores 10 of 10, for your notes 1-6 and its notes 1-6

     yours  A  F# D  F# A  d
     tune   A  F# D  F# A  d
     points    +2 +2 +2 +2 +2

  """

const commented_jigs = """
  1. The Kesh
     scores 10 of 10, for your notes 1-6 and its notes 1-6

     yours  G  A  B  A  B  d
     tune   G  A  B  A  B  d
     points    +2 +2 +2 +2 +2

  2. Slip
     scores 5 of 10, for your notes 1-5 and its notes 1-5

     yours  G  A  B  A  B
     tune   G  A  B  d  e
     points    +2 +2 -1 +2

  """

const commented_short = """
  1. Short
     scores 4 of 10, for your notes 1-3 and its notes 1-3

     yours  D  F# A
     tune   D  F# A
     points    +2 +2

  """

const commented_cooleys = """
  1. Cooley's
     scores 10 of 10, for your notes 1-6 and its notes 1-6

     yours  E  B  B  A  B  E
     tune   E  B  B  A  B  E
     points    +2 +2 +2 +2 +2

  """

test "nothing in a comment is searched or shown" with scenarios {
  reels = "# Reels\nSoldier's Joy: A F# D F# A d  # from the Tuesday session\n"
    + "# Old version: A F# D F# A B\n"
  jigs = "# Jigs: the easy ones\n\n  # learned in March\n"
    + "The Kesh: G A B A B d e d\t# slowly: mind the F# in the turn\n"
    + "#\n######\nSlip: G A B d e F# #unfinished\n"
  saved = "\u{feff}# My tunes\r\nCooley's: E B B A B E B # in E dorian\r\n# the end"
  short = "Short: D F# A # maybe it goes on: d B G\n"
  with_tool(() => {
    expect run_with_book(reels, "find --tunes book 'A F# D F# A d'")
      == CommandResult { stdout: commented_reel }
    expect run_with_book(jigs, "find --tunes book 'G A B A B d'")
      == CommandResult { stdout: commented_jigs }
    expect run_with_book(short, "find --tunes book 'D F# A d B G'")
      == CommandResult { stdout: commented_short }
    expect run_with_book(saved, "find --tunes book 'E B B A B E'")
      == CommandResult { stdout: commented_cooleys }
    expect run_with_book("# Nothing yet\n# Someday: D F# A d\n", "find --tunes book 'D F# A d'")
      == no_match
  })
}

test "a message's line number counts comment lines" with scenarios {
  misprint = "# Reels\n\n# Two so far\nFirst: D F# A d # fine\nSecond: D H A d # not checked yet\n"
  untitled = "# Reels\nThe one with no name\nFirst: D F# A d\n"
  with_tool(() => {
    expect run_with_book(misprint, "find --tunes book 'D F# A d'")
      == refusal(`book: line 5: note 2, "H", isn't a note`)
    expect run_with_book(untitled, "find --tunes book 'D F# A d'")
      == refusal("book: line 2: expected a title, a colon and then notes")
  })
}

test "a fragment has no comments" with scenarios {
  reels = "# Reels\nFirst: D F# A d\n"
  with_tool(() => {
    expect run_with_book(reels, "find --tunes book 'D F# A d # heard on Tuesday'")
      == refusal(`note 5, "#", isn't a note`)
  })
}

test "an ABC title keeps its #" with scenarios {
  numbered = "X:4\nT:#9 Reel\nK:C\nAB\nX:7\nT:Reel #2\nK:C\nAB"
  with_tool(() => {
    expect run_with_book(numbered, "tunes --abc book").stdout
      == "\\#9 Reel (no. 4): A B\nReel #2 (no. 7): A B\n"
    expect run_command("find --abc book A B").stdout.lines().filter(line => line.contains("#"))
      == ["1. #9 Reel (no. 4)", "2. Reel #2 (no. 7)"]
  })
}

test "a second --tunes or --abc is refused" with scenarios {
  with_tool(() => {
    lines: List<(Text, Text)> = [
      ("jigs.txt", "Kesh: G A B A B d\n"),
      ("reels.txt", "Joy: A F# D F# A d\n"),
    ]
    expect run_with_files(lines, "find --tunes jigs.txt --tunes reels.txt 'G A B A'")
      == refusal("--tunes: can't be given more than once (see --help)")

    books: List<(Text, Text)> = [
      ("jigs.abc", "X:1\nT:Kesh\nK:G\nGAB ABd|\n"),
      ("reels.abc", "X:1\nT:Joy\nK:D\nAFD FAd|\n"),
    ]
    expect run_with_files(books, each("tunes", "find G A B A") + " --abc jigs.abc --abc reels.abc")
      == refusal("--abc: can't be given more than once (see --help)")
  })
}

test "every collection that's named is used, or the command is refused" with scenarios {
  // Other options may be repeated, and the last one counts.
  command = each("find A B --top 1 --key G --top 9 --key C", "tunes")
  options = ["--tunes ", "--tunes=", "--abc ", "--abc="]
  named = List.filled_by(each(1..=3), _ => options[each(0..options.size)])
  with_tool(() => {
    var typed = copy command, files = List<(Text, Text)>()
    for at, option in named {
      title = "Tune{at}"
      text = if option.contains("abc") { "X:1\nT:{title}\nK:C\nAB" } else { "{title}: A B" }
      files.push((title, text))
      typed.add(" {option}{title}")
    }

    answer = run_with_files(files, typed)
    if answer.exit_code == 0 {
      for at in 0..named.size { expect answer.stdout.contains("Tune{at}") }
    } else {
      expect answer.exit_code == 2 and answer.stdout.is_empty()
      expect named.size > 1 or (command == "tunes" and named[0].contains("tunes"))
    }
  })
}

test "a tune isn't lost to a slip in its X: line" with scenarios {
  slipped = "X:1\nT:One\nK:C\nAB|\n\nx:2\nT:Two\nK:C\ncd|\n\n  X:3\n  T:Three\n  K:G\n  ef|\n"
  stderr = """
    fiddle: book: line 8: "K:C" is outside any tune, so an X: line may be missing
    fiddle: book: line 13: "K:G" is outside any tune, so an X: line may be missing

    """
  with_tool(() => {
    expect run_with_book(slipped, each("tunes", "find A B") + " --abc book")
      == CommandResult { exit_code: 2, stderr }
  })
}

const stray_sharp =
  "a sharp goes straight after its letter, and a comment needs a word that isn't a note"

test "a stray sharp is refused" with scenarios {
  notes = each("A F# D F # A d | B A  # from the Tuesday session", "D #F A", "D F #", "A B # D")
  reels = "# Reels\nKesh: G A B A B d # in G\nJoy: {notes}\n"
  with_tool(() => {
    expect run_with_book(reels, "find --tunes book 'A F# D F# A d'")
      == refusal("book: line 3: {stray_sharp}")
  })
}

test "a comment needs a word that isn't a note, unless it has a line to itself" with scenarios {
  reels = "# D\n#\n  # A F# D F# A d\nJoy: A F# D F# A d # in D # A B\n"
    + "Later: # A part still to learn\n"
  with_tool(() => {
    expect run_with_book(reels, "find --tunes book 'A F# D F# A d'")
      == CommandResult { stdout: commented_reel.replace("Soldier's ", "") }
  })
}

test "an inline field that has lost its ] is refused" with scenarios {
  music = "GAB ABd|[M:9/8 edd gdd edB|dBA AGF G3|]"
  mistake = `"[M:9/8 edd gdd edB|" has a bar line in a field, so a ] may be missing`
  with_tool(() => {
    expect run_with_book("X:1\nT:Slip\nK:G\n{music}\n", "tunes --abc book")
      == refusal("book: line 4: {mistake}")
    expect run_command("find --tunes empty --key G '{music}'")
      == refusal("the fragment's line 1: {mistake}")
  })
}

test "cut time is still read, and text between tunes is still ignored" with scenarios {
  cut_time = "M:C|\nKeys are given by K: lines.\n%K:G\n\n"
    + "X:1\nT:Cut time\nM:C|\nK:G\n[M:C|]GABc|[M: C| ]dF[M:3/4]G|]\n\nBAG|\n"
  with_tool(() => {
    expect run_with_book(cut_time, "tunes --abc book")
      == CommandResult { stdout: "Cut time (no. 1): G A B c d F# G\n" }
  })
}

const joined_reel = """
  1. Joy
     scores 8 of 10, for your notes 1-5 and its notes 1-5

     yours  A  F# D  F# A
     tune   A  F# D  F# A
     points    +2 +2 +2 +2

  """

test "a byte order mark is ignored at the start of any line of tunes" with scenarios {
  joined = "\u{feff}Octaves: G, G g\n\u{feff}# Old version: A F# D F# A B\n"
    + each("", "\u{feff}# Reels\r\n\u{feff}\r\n")
    + "\u{feff}\u{feff}Joy: A F# D F# A d\n"
  with_tool(() => {
    expect run_with_book(joined, "find --tunes book 'A F# D F# A B'")
      == CommandResult { stdout: joined_reel }
  })
}
