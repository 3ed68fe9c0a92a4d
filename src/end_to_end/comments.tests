// Comments in a file of tunes.
import server/scenarios { CommandResult }
import ../main { no_match, refusal, run_with_book, with_tool }

const commented_reel = """
  1. Soldier's Joy
     scores 10 of 10, for your notes 1-6 and its notes 1-6

     yours  A  F# D  F# A  d
     tune   A  F# D  F# A  d
     points    +2 +2 +2 +2 +2

  """

const commented_jigs = """
  1. The Kesh
     scores 10 of 10, for your notes 1-6 and its notes 1-6

     yours  G  A  B  A  B  d
     tune   G  A  B  A  B  d
     points    +2 +2 +2 +2 +2

  2. Slip
     scores 5 of 10, for your notes 1-5 and its notes 1-5

     yours  G  A  B  A  B
     tune   G  A  B  d  e
     points    +2 +2 -1 +2

  """

const commented_short = """
  1. Short
     scores 4 of 10, for your notes 1-3 and its notes 1-3

     yours  D  F# A
     tune   D  F# A
     points    +2 +2

  """

const commented_cooleys = """
  1. Cooley's
     scores 10 of 10, for your notes 1-6 and its notes 1-6

     yours  E  B  B  A  B  E
     tune   E  B  B  A  B  E
     points    +2 +2 +2 +2 +2

  """

test "nothing in a comment is searched or shown" with scenarios {
  reels = "# Reels\nSoldier's Joy: A F# D F# A d  # from the Tuesday session\n"
    + "# Old version: A F# D F# A B\n"
  jigs = "# Jigs: the easy ones\n\n  # learned in March\n"
    + "The Kesh: G A B A B d e d\t# slowly: mind the F# in the turn\n"
    + "#\n######\nSlip: G A B d e F# #unfinished\n"
  saved = "\u{feff}# My tunes\r\nCooley's: E B B A B E B # in E dorian\r\n# the end"
  short = "Short: D F# A # maybe it goes on: d B G\n"
  with_tool(() => {
    expect run_with_book(reels, "find --tunes book 'A F# D F# A d'")
      == CommandResult { stdout: commented_reel }
    expect run_with_book(jigs, "find --tunes book 'G A B A B d'")
      == CommandResult { stdout: commented_jigs }
    expect run_with_book(short, "find --tunes book 'D F# A d B G'")
      == CommandResult { stdout: commented_short }
    expect run_with_book(saved, "find --tunes book 'E B B A B E'")
      == CommandResult { stdout: commented_cooleys }
    expect run_with_book("# Nothing yet\n# Someday: D F# A d\n", "find --tunes book 'D F# A d'")
      == no_match
  })
}

const numbered_reels = """
  1. #9 Reel (no. 4)
     scores 8 of 8, for your notes 1-5 and its notes 1-5

     yours  D  E  E  F  Bb,
     tune   A  B  B  c  F
     points    +2 +2 +2 +2

  2. Reel #2 (no. 7)
     scores 6 of 8, for your notes 1-4 and its notes 1-4

     yours  D  E  E  F
     tune   G  A  A  Bb
     points    +2 +2 +2

  """

test "a # in an ABC book's printed title isn't a comment, unless it starts the line"
    with scenarios {
  printed = "\\#9 Reel (no. 4): A B B c F\nReel #2 (no. 7): G A A Bb # in F\n"
    + "# Reel #3 (no. 9): D E E F Bb,\n"
  with_tool(() => {
    expect run_with_book(printed, "find --tunes book 'D E E F Bb,'")
      == CommandResult { stdout: numbered_reels }
  })
}

test "a message's line number counts comment lines" with scenarios {
  misprint = "# Reels\n\n# Two so far\nFirst: D F# A d # fine\nSecond: D H A d # not checked yet\n"
  untitled = "# Reels\nThe one with no name\nFirst: D F# A d\n"
  with_tool(() => {
    expect run_with_book(misprint, "find --tunes book 'D F# A d'")
      == refusal(`book: line 5: note 2, "H", isn't a note`)
    expect run_with_book(untitled, "find --tunes book 'D F# A d'")
      == refusal("book: line 2: expected a title, a colon and then notes")
  })
}

test "a fragment has no comments" with scenarios {
  reels = "# Reels\nFirst: D F# A d\n"
  with_tool(() => {
    expect run_with_book(reels, "find --tunes book 'D F# A d # heard on Tuesday'")
      == refusal(`note 5, "#", isn't a note`)
  })
}

const stray_sharp =
  "a sharp goes straight after its letter, and a comment needs a word that isn't a note"

test "a stray sharp is refused" with scenarios {
  notes = each("A F# D F # A d | B A  # from the Tuesday session", "D #F A", "D F #", "A B # D")
  reels = "# Reels\nKesh: G A B A B d # in G\nJoy: {notes}\n"
  with_tool(() => {
    expect run_with_book(reels, "find --tunes book 'A F# D F# A d'")
      == refusal("book: line 3: {stray_sharp}")
  })
}

test "a comment needs a word that isn't a note, unless it has a line to itself" with scenarios {
  reels = "# D\n#\n  # A F# D F# A d\nJoy: A F# D F# A d # in D # A B\n"
    + "Later: # A part still to learn\n"
  with_tool(() => {
    expect run_with_book(reels, "find --tunes book 'A F# D F# A d'")
      == CommandResult { stdout: commented_reel.replace("Soldier's ", "") }
  })
}
