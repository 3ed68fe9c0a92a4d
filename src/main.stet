// The command line. Only this module reads or writes anything.
import cli
import io
import system
import ./abc
import ./byte_order
import ./collection
import ./demo
import ./invent
import ./key { Key }
import ./melody { Pitch }
import ./report
import ./search { Match }
import ./shortlist { Count, Query }
import ./source { Contents, Source }

// Finds the fiddle tunes that are most like a half-remembered fragment, in any key.
type Command =
  | find(notes: List<Text>, Find)  // look up notes such as "D F# A d | B G", or standard input's
  | demo(Invented)                 // look up some altered fragments of the invented tunes
  | tunes(Tunes)                   // print the invented tunes, or an ABC book's

// An option that isn't a list would quietly keep the last of several files.
type AtMostOneFile = List<cli.File> where it.size <= 1, "can't be given more than once"

data Find {
  top: Count = 5,        // how many tunes to list
  tunes: AtMostOneFile,  // search this file, which has a line "Title: notes" for each tune
  abc: AtMostOneFile,    // search this tunebook, which is in ABC notation
  seed: Int?,            // which tunes to invent if there's no file (1 by default)
  key: Text?,            // read the notes as ABC music in this key, such as D or Ador
}
  where tunes.is_empty() or seed is none, "--seed can't be used with --tunes",
    abc.is_empty() or tunes.is_empty(), "--tunes can't be used with --abc",
    abc.is_empty() or seed is none, "--seed can't be used with --abc"

data Invented {
  seed: Int = default_seed,  // which tunes to invent
}

data Tunes {
  abc: AtMostOneFile,  // print this ABC book's tunes, as they're played
  seed: Int?,          // which tunes to invent if there's no book (1 by default)
} where abc.is_empty() or seed is none, "--seed can't be used with --abc"

const default_seed = 1

Command is cli.Cli

Find is cli.Cli {
  top as "-n --top N", tunes as "--tunes FILE", abc as "--abc FILE", key as "--key KEY"
}

Tunes is cli.Cli { abc as "--abc FILE" }

// The tunes that a command's options name.
type Collection = invented(seed: Int) | file_of_tunes(cli.File) | abc_book(cli.File)

// The options' own rules have already refused any two of these together.
fn Collection.new(tunes: [cli.File], abc: [cli.File], seed: Int?) -> Collection {
  if tunes is [file] { return :file_of_tunes(file) }
  if abc is [file] { return :abc_book(file) }
  :invented(seed else default_seed)
}

// The ways that a run can fail. Each one holds what to tell the user.
type Failure = refused(messages: List<Text>) | write_failed(Text)

fn Failure.bad_input(take message: Text) -> Failure { :refused([message]) }

fn print(text: Str) {
  io.with_stdout(add => add(text)) catch e {
    fail Failure.write_failed("the output is incomplete: {e}")
  }
}

fn read_key(name: Str) -> Key {
  key.parse(name.trim())
    else fail Failure.bad_input("--key {melody.quoted(name)} isn't a known key")
}

// It's all that was typed, less one byte order mark at the start of standard input.
spec fn is_all_typed(words: [Text], typed: Str) -> Bool {
  if words.is_empty() {
    last io.read_stdin returned input
      and typed.bytes == if input is [0xef, 0xbb, 0xbf, ..] { input[3..] } else { input }
  } else {
    typed == words.join(" ")
  }
}

// With a key, the notes are in ABC.
fn read_fragment(words: [Text], abc_key: Key?) -> List<Pitch> {
  claim if succeeds {
    result.size >= 2
      and if abc_key is none {
        last melody.parse returned notes and result == notes
      } else {
        last abc.parse_fragment returned notes and result == notes
      }
  }

  claim before melody.parse(typed) { is_all_typed(words, typed) }
  claim before abc.parse_fragment(typed, named) { is_all_typed(words, typed) and abc_key == named }

  text = if words.is_empty() {
    bytes = io.read_stdin() catch e { fail Failure.bad_input("{e}") }
    saved = bytes.utf8() else fail Failure.bad_input("the notes aren't UTF-8")
    copy saved.trim_prefix(byte_order.mark)
  } else {
    words.join(" ")
  }

  notes = if abc_key is some(named) {
    abc.parse_fragment(text, named) catch e { fail Failure.bad_input("the fragment's {e}") }
  } else {
    melody.parse(text) catch e { fail Failure.bad_input("{e}") }
  }

  if notes.size < 2 {
    fail Failure.bad_input("a fragment needs at least two notes")
  }

  notes
}

// Returns a line "Title: notes" for each of the book's tunes.
fn read_abc(file: cli.File) -> Text {
  book = io.read(file.path()) catch e { fail Failure.bad_input("{e}") }
  tunes = abc.parse_book(book) catch refusal {
    fail match refusal {
      :no_tunes => Failure.bad_input("{file.text()}: there are no tunes, which start with X:")
      :bad_lines(lines) => Failure.refused(lines.map(line => "{file.text()}: {line}"))
    }
  }

  collection.format(tunes)
}

// `read_abc` gave this text for that book.
spec fn was_played_as(book: cli.File, text: [u8]) -> Bool {
  last read_abc(file) returned lines and file.text() == book.text() and lines.bytes == text
}

fn print_tunes(options: Tunes) {
  claim before print(text) {
    if options.abc is [file] { was_played_as(file, text) }
  }

  match Collection.new([], options.abc, options.seed) {
    :invented(seed) => print(collection.format(invent.tunes(seed)))
    :abc_book(file) => print(read_abc(file))
    :file_of_tunes(_) => panic("`tunes` has no --tunes option")
  }
}

// Reads a plain file a part at a time. Returns none for a pipe or the like.
fn search_in_place(path: Path, query: Query) -> List<Match>? {
  claim every contents: Contents {
    if succeeds
        and result is some(matches)
        and contents is :written(text)
        and io.holds(path.display(), text) {
      search.is_best_of(matches, query, contents)
    }
  }

  stat = try io.stat(path)
  if stat.kind is not :file or stat.size == 0 { return none }
  search.run(Source.of_file(io.open(path)), [query]).pop()
}

// Reads all of the file first, so it may be a pipe, and can't change during the search.
fn search_whole(file: cli.File, query: Query) -> List<Match> {
  text = io.read_text(file.path()) catch e { fail Failure.bad_input("{e}") }
  book = Source.of_text(text)
  search.run(book, [query])[0] catch _ {
    fail Failure.bad_input("{file.text()}: {first_bad_line(book)}")
  }
}

// A search takes a text's parts in any order, so it can't tell which bad line comes first, or its
// number. This reads the text again from its start.
fn first_bad_line(unreadable: Source) -> collection.BadLine {
  text = unreadable.text() else panic("it was made from a text")
  _ = collection.parse(text) catch bad_line { return bad_line }
  panic("only a bad line makes a text unreadable")
}

// The file had this text when it was read whole, or else at every read of a part.
spec fn was_read_as(path: Path, text: [u8]) -> Bool {
  (every io.read_text(from, _) returned whole { from != path or whole.bytes == text })
    and (io.read_text returned _ or io.holds(path.display(), text))
}

fn search_file(file: cli.File, query: Query) -> List<Match> {
  claim if succeeds { search.answers(result, query) }
  claim if succeeds { last search.run returned lists and lists == [result] }
  claim every contents: Contents {
    if succeeds and contents is :written(written) and was_read_as(file.path(), written) {
      search.is_best_of(result, query, contents)
    }
  }

  // Whatever goes wrong in place is either reported by the second try, or is a change that's over
  // by then.
  (search_in_place(file.path(), query) catch _ { none }) else search_whole(file, query)
}

// Searches the very lines that `tunes --abc` prints, so that the two can't disagree.
fn search_abc(file: cli.File, query: Query) -> List<Match> {
  claim if succeeds { search.answers(result, query) }
  claim every contents: Contents {
    if succeeds and contents is :written(text) and was_played_as(file, text) {
      search.is_best_of(result, query, contents)
    }
  }

  book = Source.of_text(read_abc(file))
  search.run(book, [query])[0] catch _ { panic("a tune reads back from its line") }
}

// These are the tunes that it asks for: all of a file's, or all twenty thousand of the seed's.
spec fn Find.names(self, contents: Contents) -> Bool {
  if @tunes is [file] {
    contents is :written(text) and was_read_as(file.path(), text)
  } else if @abc is [file] {
    contents is :written(text) and was_played_as(file, text)
  } else {
    contents is :invented(seed, count) and seed == (@seed else 1) and count == 20_000
  }
}

fn find(words: [Text], options: Find) -> u8 {
  // A search is told nothing of the fragment but its query, which is the same in any key.
  claim before search.run(_, queries) {
    any read_fragment returned notes { queries == [Query.new(notes, options.top)] }
  }

  // The fragment is read as ABC just when there's a key, and then in that key.
  claim before read_fragment(_, signature) {
    if options.key is some(name) {
      last read_key(typed) returned named and typed == name and signature == named
    } else {
      signature is none
    }
  }

  // What's shown is the best of those tunes, which `key_never_changes_the_list` goes on from.
  claim before show(notes, listed) {
    asked = Query.new(notes, options.top)
    (any read_fragment returned typed { typed == notes })
      and search.answers(listed, asked)
      and every contents: Contents {
        if options.names(contents) { search.is_best_of(listed, asked, contents) }
      }
  }

  // Otherwise that would say nothing of a book that was never read.
  claim before show(_, _) {
    if options.abc is [book] {
      last read_abc(file) returned _ and file.text() == book.text()
    }
  }

  abc_key: Key? = if options.key is some(name) { read_key(name) } else { none }
  fragment = read_fragment(words, abc_key)
  query = Query.new(fragment, options.top)
  matches = match Collection.new(options.tunes, options.abc, options.seed) {
    :invented(seed) => search.run_invented(seed, invent.tune_count, [query])[0]
    :file_of_tunes(file) => search_file(file, query)
    :abc_book(file) => search_abc(file, query)
  }

  show(fragment, matches)
}

// Returns the exit code, which is 1 if no tune has anything in common with the fragment.
fn show(fragment: [Pitch], matches: [Match]) -> u8 {
  proved require every found in matches { found.is_right(melody.intervals_of(fragment)) }

  if matches.is_empty() { return report_error(1, "no tune has any of those intervals") }

  reports = List.filled_by(matches.size, at => {
    report.describe(at + 1, fragment, matches[at].tune, matches[at].alignment)
  })

  print(reports.join("\n"))
  0
}

fn run() -> u8 {
  command = cli.read<Command>("fiddle", prints_help: false) catch e {
    if e.reason is not :help { return cli.report(e) }
    help = e.help.map(line => "{line.unquoted()}\n").join("")
    print(help.replace(" (can be repeated)", ""))  // cli says that of any list.
    return 0
  }

  match command {
    :find(words, options) => return find(words, options)
    :demo(options) => print(demo.run(options.seed))
    :tunes(options) => print_tunes(options)
  }

  0
}

// Prints the message on standard error, with any control characters escaped, and returns the code.
fn report_error(exit_code: u8, message: Str) -> u8 {
  io.report(exit_code, "fiddle: {system.unquoted_line(message)}")
}

fn main() -> u8 {
  // All output goes through `print`, and if any is lost, the exit code says so.
  claim never uses Stdout except [print, Console]
  claim Console.print never called and Console.line never called
  claim if print failed _ { result == 3 }

  run() catch failure {
    match failure {
      :refused(messages) => {
        for message in messages { _ = report_error(2, message) }
        2
      }
      :write_failed(message) => report_error(3, message)
    }
  }
}
