// These tests run the real main on a simulated machine. They cover the options, and those in
// end_to_end/ use the same helpers for the other subjects.
import server/scenarios { CommandResult, run_command, write_file }

pub const book = """
  Upstairs: C D E F G A B c
  Downstairs: c B A G | F# E D C
  The Arpeggio: G, G, B, D G D B, G,
  Upstairs Again: D E F# G A B c# d
  """

pub fn with_tool(scene: fn()) {
  files = [("book", book), ("empty", "")]
  scenarios.run(main, autostart: false, files: files.map(x => (x.0, x.1.bytes)), scene)
}

// Writes each file, given as its name and its text, and then runs the command.
fn run_with_files(files: [(Text, Text)], command: Str, input: Str = "") -> CommandResult {
  for (name, text) in files { write_file(name, text) }
  run_command(command, input: input)
}

pub fn run_with_book(text: Str, command: Str, input: Str = "") -> CommandResult {
  run_with_files([("book", text)], command, input)
}

pub fn refusal(message: Str) -> CommandResult {
  CommandResult { exit_code: 2, stderr: "fiddle: {message}\n" }
}

pub const no_match = CommandResult {
  exit_code: 1,
  stderr: "fiddle: no tune has any of those intervals\n",
}

pub const two_scales = """
  1. Upstairs
     scores 8 of 8, for your notes 1-5 and its notes 1-5

     yours  A  B  c# d  e
     tune   C  D  E  F  G
     points    +2 +2 +2 +2

  2. Upstairs Again
     scores 8 of 8, for your notes 1-5 and its notes 1-5

     yours  A  B  c# d  e
     tune   D  E  F# G  A
     points    +2 +2 +2 +2

  """

test "lists the tunes that match, from arguments or standard input" with scenarios {
  with_tool(() => {
    expect run_command("find --tunes book A B c# d e") == CommandResult { stdout: two_scales }
    expect run_command("find --tunes book", input: "A B c# d |\ne\n")
      == CommandResult { stdout: two_scales }
  })
}

test "--top shortens the list" with scenarios {
  with_tool(() => {
    listed = run_command("find --tunes book --top 1 A B c# d e").stdout
    expect listed.lines() == two_scales.lines()[..6]
    expect run_command("find --tunes book --top 0 A B").exit_code == 2
  })
}

test "says so if nothing matches" with scenarios {
  with_tool(() => {
    expect run_command("find C, c --tunes " + each("book", "empty")) == no_match
  })
}

test "bad input is refused" with scenarios {
  with_tool(() => {
    expect run_command("find D H") == refusal("note 2, \"H\", isn't a note")
    expect run_command("find D") == refusal("a fragment needs at least two notes")
    expect run_command("find", input: "") == refusal("a fragment needs at least two notes")
    expect run_command("find D E --tunes x") == refusal("\"x\": no such file or folder")
    expect run_with_book("Good: D E\nBad: D H\n", "find D E --tunes book")
      == refusal("book: line 2: note 2, \"H\", isn't a note")
    expect run_command("find D E --tunes book --seed 2")
      == refusal("--seed can't be used with --tunes (see --help)")
  })
}

test "a file's notes may reach the ends of the piano, and no further" with scenarios {
  tunes = "Edges: A,,,, c'''\nBeyond: A,,,, c#'''\n"
  with_tool(() => {
    expect run_with_book(tunes, `find --tunes book "A,,,, c'''"`)
      == refusal(`book: line 2: note 2, "c#'''", is outside a piano's range`)
  })
}

test "a second --tunes or --abc is refused" with scenarios {
  with_tool(() => {
    lines: List<(Text, Text)> = [
      ("jigs.txt", "Kesh: G A B A B d\n"),
      ("reels.txt", "Joy: A F# D F# A d\n"),
    ]
    expect run_with_files(lines, "find --tunes jigs.txt --tunes reels.txt 'G A B A'")
      == refusal("--tunes: can't be given more than once (see --help)")

    books: List<(Text, Text)> = [
      ("jigs.abc", "X:1\nT:Kesh\nK:G\nGAB ABd|\n"),
      ("reels.abc", "X:1\nT:Joy\nK:D\nAFD FAd|\n"),
    ]
    expect run_with_files(books, each("tunes", "find G A B A") + " --abc jigs.abc --abc reels.abc")
      == refusal("--abc: can't be given more than once (see --help)")
  })
}

test "every collection that's named is used, or the command is refused" with scenarios {
  // Other options may be repeated, and the last one counts.
  command = each("find A B --top 1 --key G --top 9 --key C", "tunes")
  options = ["--tunes ", "--tunes=", "--abc ", "--abc="]
  named = List.filled_by(each(1..=3), _ => options[each(0..options.size)])
  with_tool(() => {
    var typed = copy command, files = List<(Text, Text)>()
    for at, option in named {
      title = "Tune{at}"
      text = if option.contains("abc") { "X:1\nT:{title}\nK:C\nAB" } else { "{title}: A B" }
      files.push((title, text))
      typed.add(" {option}{title}")
    }

    answer = run_with_files(files, typed)
    if answer.exit_code == 0 {
      for at in 0..named.size { expect answer.stdout.contains("Tune{at}") }
    } else {
      expect answer.exit_code == 2 and answer.stdout.is_empty()
      expect named.size > 1 or (command == "tunes" and named[0].contains("tunes"))
    }
  })
}

const main_help = """
  usage: fiddle COMMAND
  Finds the fiddle tunes that are most like a half-remembered fragment, in any key.
    find [NOTES...]  look up notes such as "D F# A d | B G", or standard input's
    demo             look up some altered fragments of the invented tunes
    tunes            print the invented tunes, or an ABC book's
    -h, --help

  """

const find_help = """
  usage: fiddle find [options] [NOTES...]
  look up notes such as "D F# A d | B G", or standard input's
    -n, --top N   how many tunes to list (at least 1) (5 by default)
    --tunes FILE  search this file, which has a line "Title: notes" for each tune
    --abc FILE    search this tunebook, which is in ABC notation
    --seed N      which tunes to invent if there's no file (1 by default)
    --key KEY     read the notes as ABC music in this key, such as D or Ador
    -h, --help

  """

test "prints the help" with scenarios {
  with_tool(() => {
    expect run_command("--help") == CommandResult { stdout: main_help }
    expect run_command("find --help") == CommandResult { stdout: find_help }
  })
}
