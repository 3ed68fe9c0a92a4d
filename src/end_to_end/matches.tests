// The order of the matches, and how their passages are laid out.
import server/scenarios { CommandResult }
import ../main { run_with_book, with_tool }

const first_two_ties = """
  1. Zed
     scores 6 of 6, for your notes 1-4 and its notes 1-4

     yours  D  F# A  B
     tune   G  B  d  e
     points    +2 +2 +2

  2. Abel
     scores 6 of 6, for your notes 1-4 and its notes 1-4

     yours  D  F# A  B
     tune   C  E  G  A
     points    +2 +2 +2

  """

test "ties keep the file's order, and the last --top counts" with scenarios {
  tunes = "Near: D F A B\nLonely: A\nZed: G B d e\nAbel: C E G A\nLast: A c# e f#\n"
  with_tool(() => {
    expect run_with_book(tunes, "find --tunes book --top 1 -n 2 'D F# A B'")
      == CommandResult { stdout: first_two_ties }
  })
}

const three_slips = """
  1. Slips
     scores 16 of 30, for your notes 1-16 and its notes 1-16

     yours  D  F# A  e  d  B  G  E  C# D  -  E  A, C  F# D  B,
     tune   G  B  d  -  g  e  c  A  F# G  B  A  D  F# B  G  E
     points    +2 +2 -1 -1 +2 +2 +2 +2 +2 -1 -1 +2 0  0  +2 +2

  """

test "an added, a forgotten and a wrong note each show what they cost" with scenarios {
  tunes = "Slips: G B d g e c A F# G B A D F# B G E\n"
  with_tool(() => {
    expect run_with_book(tunes, "find --tunes book 'D F# A e d B G E C# D E A, C F# D B,'")
      == CommandResult { stdout: three_slips }
  })
}

const wrapped_scales = """
  1. Scales
     scores 50 of 50, for your notes 1-26 and its notes 1-26

     yours  C# Eb F  F# G# Bb c  c# c  Bb G# F# F  Eb C# F  G# c# f  c# G# F  C#
     tune   D  E  F# G  A  B  c# d  c# B  A  G  F# E  D  F# A  d  f# d  A  F# D
     points    +2 +2 +2 +2 +2 +2 +2 +2 +2 +2 +2 +2 +2 +2 +2 +2 +2 +2 +2 +2 +2 +2

     yours  G#, C# C#
     tune   A,  D  D
     points +2  +2 +2

  """

test "a long passage is wrapped, and each black key has one spelling" with scenarios {
  tunes = "Scales: D E F# G A B c# d c# B A G F# E D F# A d f# d A F# D A, D D\n"
  notes = "Db Eb F Gb Ab Bb c db c Bb Ab Gb F Eb Db F Ab db f db Ab F Db Ab, Db Db"
  with_tool(() => {
    expect run_with_book(tunes, "find --tunes book '{notes}'")
      == CommandResult { stdout: wrapped_scales }
  })
}
