// Reading a fragment as ABC with --key.
import sim
import server/scenarios { CommandResult, run_command }
import ../main { refusal, run_with_book, two_scales, with_tool }
import ./abc_books { repeats_book, session_book }

const the_kesh = """
  1. The Kesh (no. 12)
     scores 20 of 20, for your notes 1-11 and its notes 68-78

     yours  f# e  e  a  e  c# B  A  G# A  B
     tune   e  d  d  g  d  B  A  G  F# G  A
     points    +2 +2 +2 +2 +2 +2 +2 +2 +2 +2

  """

test "--key reads the fragment as ABC, for any collection" with scenarios {
  with_tool(() => {
    expect run_command("find --tunes book --key A AB c2 de") == CommandResult { stdout: two_scales }

    input = each("", "\u{feff}") + "fee aec|BAG A2B|\n"
    expect run_with_book(session_book, "find --abc book --key A --top 1", input)
      == CommandResult { stdout: the_kesh }
  })
}

test "a bad key or ABC fragment is refused" with scenarios {
  with_tool(() => {
    expect run_command("find --key G# D E") == refusal(`--key "G#" isn't a known key`)
    expect run_command("find --key D A-A") == refusal("a fragment needs at least two notes")
    expect run_command("find --key D", input: "DE|\nF#G")
      == refusal(`the fragment's line 2: "#" isn't a note, or a sign that can go there`)
    expect run_command("find --key D", input: "\u{feff}\u{feff}DE")
      == refusal(`the fragment's line 1: "\xef\xbb\xbf" isn't a note, or a sign that can go there`)
    expect run_command("find --abc book fee aec") == refusal(`note 1, "fee", isn't a note`)
  })
}

const major_keys = [
  "C", "C#", "Cb", "D", "Db", "E", "Eb", "F", "F#", "G", "Gb", "A", "Ab", "B", "Bb",
]

// A fragment's notes, as steps up the scale.
type Degrees = List<Degree> where it.size <= 12
type Degree = Int where 0 <= it <= 7

// Returns what's listed for those steps of that key's scale, less the rows with the typed notes.
fn listed_in_key(name: Str, degrees: Degrees) -> List<Text> {
  letters = "CDEFGABcdefgab"
  tonic = letters.find(name[0]) else panic("a key starts with a letter")
  typed = ([0, 1] + degrees).map(degree => letters[tonic + degree..tonic + degree + 1]).join("")
  found = run_with_book(repeats_book + "\n" + session_book, "find --abc book --key {name} {typed}")
  expect found.exit_code == 0
  found.stdout.lines()
    .filter(line => not line.contains("yours"))
    .map(line => line.words().list().join(" "))
}

test "a fragment gets the same list in every key" (degrees: Degrees) with scenarios {
  name = major_keys[Sim.below(major_keys.size)]
  with_tool(() => {
    expect listed_in_key(name, degrees) == listed_in_key("C", degrees)
  })
}
