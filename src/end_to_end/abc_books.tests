// Printing and searching a book with --abc.
import server/scenarios { CommandResult, run_command }
import ../main { refusal, run_with_book, with_tool }

pub const session_book = """
  %abc-2.1
  Tunes from the Tuesday session

  X:1
  T:Soldier's Joy
  T:The King's Head
  R:reel
  M:4/4
  L:1/8
  K:D
  |:FG|"D"AFDF AFDF|A2d2 d2cB|AFDF AFDF|"A7"G2E2 E2FG|
  AFDF AFDF|A2d2 d2fg|afdf gece|d2d2 d2:| % the first part

  X: 12
  T: The Kesh
  M:6/8
  K:Gmaj
  |:~G3 GAB|~A3 ABd|edd gdd|edB dBA|
  ~G3 GAB|~A3 ABd|edd gdB|1 AGF G2D:|2 AGF G2A||

  """

test "prints an ABC book's tunes as they're played" with scenarios {
  joy = "F# G A F# D F# A F# D F# A d d c# B A F# D F# A F# D F# G E E F# G "
    + "A F# D F# A F# D F# A d d f# g a f# d f# g e c# e d d d"
  kesh = "G G A B A A B d e d d g d d e d B d B A G G A B A A B d e d d g d B A G F# G"
  with_tool(() => {
    expect run_with_book(session_book, "tunes --abc book") == CommandResult {
      stdout: "Soldier's Joy (no. 1): {joy} {joy}\nThe Kesh (no. 12): {kesh} D {kesh} A\n",
    }
  })
}

const keys_book = """
  X:1
  T:Keys: a study
  K:Ador
  FCGB|
  K:Bb
  BEAe|[K:E Mixolydian]FCGD|[K:F#m]FCGD|[K:none]FB|
  X:2
  K:D
  =cCc'|c^GgG,|G_B=B^^F__E|FE^A[K:G]A|

  """

const keys_played = """
  Keys; a study (no. 1): F# C G B Bb Eb A eb F# C# G# D F# C# G# D F B
  Untitled (no. 2): c C c' c# G# g# G#, G Bb B G D F# E Bb A

  """

const marks_book = """
  X:7
  T:Marks
  K:G
  A2-A B-c ^c-|c c d-^d|\{^g}g>f (3efg (AB) z2 .D/E/|\\
  w: these are words
  % a comment doesn't end the tune
  "Em"!trill!E3/2 [G,D]2 [gB] uTA vB [M:3/4] x Z|]

  """

pub const repeats_book = """
  X:1
  T:No opening sign
  K:C
  CD|EF:|GA:|

  X:2
  T:Back to back
  K:C
  C|:DE::FG:||:AB:|c|]

  X:3
  T:Endings
  K:C
  |:CD|[1 EF:|[2 GA||Bc|1 d:|2 e|]

  X:4
  T:Double bars
  K:C
  CD||EF:|G|:A||B:|

  X:5
  T:As written
  K:G
  |:F=F[K:F]B|F^F:|F|]

  """

const repeats_played = """
  No opening sign (no. 1): C D E F C D E F G A G A
  Back to back (no. 2): C D E D E F G F G A B A B c
  Endings (no. 3): C D E F C D G A B c d B c e
  Double bars (no. 4): C D E F E F G A B A B
  As written (no. 5): F# F Bb F F# F# F Bb F F# F

  """

test "plays a book's keys, marks and repeats" with scenarios {
  with_tool(() => {
    expect run_with_book("\u{feff}" + keys_book.replace("\n", "\r\n"), "tunes --abc book")
      == CommandResult { stdout: keys_played }
    expect run_with_book(marks_book, "tunes --abc book")
      == CommandResult { stdout: "Marks (no. 7): A B c c# c d eb g f# e f# g A B D E E D g A B\n" }
    expect run_with_book(repeats_book, "tunes --abc book")
      == CommandResult { stdout: repeats_played }
  })
}

const corners_played = """
  \\#9 Reel (no. 4): A B B c F
  Reel #2 (no. 7): A A A F# G A B c# d c# d

  """

test "plays ties into repeats and over rests, and a tune with no notes" with scenarios {
  corners = "X:4\nT:#9 Reel\nK:AM\nA-|:AB:|cF\n\n"
    + "X:7\nT:Reel #2\nK:D\nA-zA [DA]A (3::2FGA|:B|:cd:|\n\nX:8\nT:\nT:Second\n"
  with_tool(() => {
    expect run_with_book(corners, "tunes --abc book")
      == CommandResult { stdout: corners_played + "Untitled (no. 8): \n" }
  })
}

test "cut time is still read, and text between tunes is still ignored" with scenarios {
  cut_time = "M:C|\nKeys are given by K: lines.\n%K:G\n\n"
    + "X:1\nT:Cut time\nM:C|\nK:G\n[M:C|]GABc|[M: C| ]dF[M:3/4]G|]\n\nBAG|\n"
  with_tool(() => {
    expect run_with_book(cut_time, "tunes --abc book")
      == CommandResult { stdout: "Cut time (no. 1): G A B c d F# G\n" }
  })
}

const soldiers_joy = """
  1. Soldier's Joy (no. 1)
     scores 24 of 24, for your notes 1-13 and its notes 46-58

     yours  f  d  B  d  c  c  c  E  F  G  E  C  E
     tune   g  e  c# e  d  d  d  F# G  A  F# D  F#
     points    +2 +2 +2 +2 +2 +2 +2 +2 +2 +2 +2 +2

  """

test "searches an ABC book" with scenarios {
  with_tool(() => {
    expect run_with_book(session_book, "find --abc book --top 1 'f d B d c c c E F G E C E'")
      == CommandResult { stdout: soldiers_joy }
    expect run_command("find --abc book --tunes book D E")
      == refusal("--tunes can't be used with --abc (see --help)")
  })
}

// These might not survive being printed in a line and read again.
const odd_titles = [
  "",
  "A: B",
  "\u{feff}Marked",
  "\u{a0}",
  "Tab\tand\rreturn",
  "\u{1b}[31m",
  "| C D",
  "Reel #2",
  "#9 Reel",
  "# Reel",
  "\u{feff}#",
  "\u{feff}\u{feff}#",
  "\u{a0}\t#",
]

test "an ABC book gives what its printed lines do" with scenarios {
  title = odd_titles[each(0..odd_titles.size)]
  abc_book = "X:0\nT: {title}\nK:C\nCDE\nX:\n{repeats_book}\n{session_book}"
  fragment = each("C D E F", "f# g a f# d", "C,, c''")
  with_tool(() => {
    printed = run_with_book(abc_book, "tunes --abc book").stdout
    expect printed.lines().size == 9
    expect run_with_book(abc_book, "find --abc book --top 9 {fragment}")
      == run_with_book(printed, "find --tunes book --top 9 {fragment}")
  })
}

test "an ABC title keeps its #" with scenarios {
  numbered = "X:4\nT:#9 Reel\nK:C\nAB\nX:7\nT:Reel #2\nK:C\nAB"
  with_tool(() => {
    expect run_with_book(numbered, "tunes --abc book").stdout
      == "\\#9 Reel (no. 4): A B\nReel #2 (no. 7): A B\n"
    expect run_command("find --abc book A B").stdout.lines().filter(line => line.contains("#"))
      == ["1. #9 Reel (no. 4)", "2. Reel #2 (no. 7)"]
  })
}

const bad_book = "X:1\nT:Sharp sign\nK:D\nDF#A|\n\nX:2\nT:Good\nK:D\nDFAd|\n\n"
  + "X:3\nT:Open quote\nK:D\nDF\"Em GA|\nBc\"d|\n"

const bad_book_errors = """
  fiddle: book: line 4: "#" isn't a note, or a sign that can go there
  fiddle: book: line 14: "\"" isn't closed on its line

  """

test "a bad ABC book is refused" with scenarios {
  with_tool(() => {
    command = each("tunes", "find D F# A d")
    expect run_with_book(bad_book, "{command} --abc book")
      == CommandResult { exit_code: 2, stderr: bad_book_errors }
    expect run_command("{command} --abc empty")
      == refusal("empty: there are no tunes, which start with X:")
    expect run_command("{command} --abc x") == refusal("\"x\": no such file or folder")
    expect run_command("{command} --abc book --seed 1")
      == refusal("--seed can't be used with --abc (see --help)")
  })
}

test "a tune isn't lost to a slip in its X: line" with scenarios {
  slipped = "X:1\nT:One\nK:C\nAB|\n\nx:2\nT:Two\nK:C\ncd|\n\n  X:3\n  T:Three\n  K:G\n  ef|\n"
  stderr = """
    fiddle: book: line 8: "K:C" is outside any tune, so an X: line may be missing
    fiddle: book: line 13: "K:G" is outside any tune, so an X: line may be missing

    """
  with_tool(() => {
    expect run_with_book(slipped, each("tunes", "find A B") + " --abc book")
      == CommandResult { exit_code: 2, stderr }
  })
}

test "a K: line in the heading and a voice are both named" with scenarios {
  stderr = """
    fiddle: book: line 1: "K:G" is outside any tune, so an X: line may be missing
    fiddle: book: line 5: "V:1" starts a voice, and voices can't be read

    """
  with_tool(() => {
    expect run_with_book("K:G\n\nX:1\nK:G\nV:1\nAB|\n", "find --abc book 'A B'")
      == CommandResult { exit_code: 2, stderr }
  })
}

test "an inline field that has lost its ] is refused" with scenarios {
  music = "GAB ABd|[M:9/8 edd gdd edB|dBA AGF G3|]"
  mistake = `"[M:9/8 edd gdd edB|" has a bar line in a field, so a ] may be missing`
  with_tool(() => {
    expect run_with_book("X:1\nT:Slip\nK:G\n{music}\n", "tunes --abc book")
      == refusal("book: line 4: {mistake}")
    expect run_command("find --tunes empty --key G '{music}'")
      == refusal("the fragment's line 1: {mistake}")
  })
}
