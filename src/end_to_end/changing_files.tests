// A file of tunes that's edited, or can't be read, during a search.
import sim
import server/scenarios { CommandResult, main_host, run_command }
import ../main { book, run_with_book, two_scales, with_tool }

const find_scale = "find --tunes book A B c# d e"

// The file keeps its time, as it does after a write through a mapping, or in one tick of the clock.
fn overwrite_book(text: Str) {
  main_host().edit_disk(disk => { disk.files["book"] = text.bytes })
}

const most_operations = 16

// Looks up the scale in `book`, which becomes `edited` just before that file operation.
fn find_during_edit(edited: Str, operation: Int) -> CommandResult {
  overwrite_book(book)
  (answer, change) = sim.pause_at_file_operation(
    operation,
    1m,
    () => run_command(find_scale),
    _ => overwrite_book(edited),
  )

  if operation == most_operations { expect change is none }  // So no operation was left out.
  answer
}

test "a listed tune may be corrected during the search" with scenarios {
  with_tool(() => {
    answer = find_during_edit(book.replace("C D E F G", "C D E D G"), each(1..=most_operations))
    expect answer == CommandResult { stdout: two_scales } or answer == run_command(find_scale)
  })
}

fn line_around(text: Str, at: Size) -> Str {
  start = text[..at].find_last('\n').map(end => end + 1) else 0
  text[start..].cut('\n').0
}

test "an edit during a search never crashes it, or lists a tune that wasn't there" with scenarios {
  // One byte is overwritten, or is moved to either end, which shifts the lines in between.
  at = each(0..book.size)
  (before, byte, after) = (book[..at], book[at..at + 1], book[at + 1..])
  edited = if each(false, true) {
    before + each("e", ":", " ", "\n") + after
  } else {
    each(byte + before + after, before + after + byte)
  }

  // The old file's ranking may be shown with the whole lines that are now in its tunes' places.
  second = book.find_bytes("Upstairs Again") else panic("it's in the book")
  listed = line_around(edited, 0) + "\n" + line_around(edited, second)
  with_tool(() => {
    expected = [book, edited[..], listed[..]].map(text => run_with_book(text, find_scale))
    for operation in 1..=most_operations {
      expect expected.has(find_during_edit(edited, operation))
    }
  })
}

test "a file is read again if one of its reads fails" with scenarios {
  with_tool(() => {
    call = each(0..most_operations)
    main_host().edit_disk(disk => { disk.failing_calls = [call] })
    expect run_command(find_scale) == CommandResult { stdout: two_scales }
  })
}
