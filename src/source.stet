// Where a search's tunes come from. A source is cut into parts, which any core can go through.
import io
import parallel
import ./collection { Tune }
import ./invent
import ./skim

// An invented tune's id is its number. Any other's is the offset of its line.
pub type Source = invented(seed: Int, count: Size) | written(Book)

// A collection as text. A part has the lines that start in one stretch of `part_size` bytes.
pub data Book { storage: Storage, part_size: Size where it > 0 = 64 * 1024 }
pub type Storage = in_memory(Text) | in_file(file: io.File, size: Size)

// A line isn't a tune, or a file was cut short. Reading it from the start will tell what's wrong.
pub data Unreadable {}

const tunes_in_part = 256

// Few lines are longer than this, so it's how much is read at first to find where one ends.
const usual_line_size = 1024

pub fn Source.of_text(take text: Text) -> Source { :written(Book { storage: :in_memory(text) }) }

pub fn Source.of_file(take file: io.File) -> Source {
  size = file.size()
  :written(Book { storage: :in_file(file, size) })
}

pub fn Source.part_count(self) -> Size {
  match self {
    :invented(_, count) => count.ceil_div(tunes_in_part)
    :written(book) => book.size().ceil_div(book.part_size)
  }
}

// Passes on each tune of a part, in any order: its id, some bytes that begin with its notes, and
// how many notes it has.
pub fn Source.each_in_part(self, number: Size, visit: fn(Size, [u8], Size)) {
  match self {
    :invented(seed, count) => {
      first = number * tunes_in_part
      invent.each_melody(seed, first, min(first + tunes_in_part, count), visit)
    }
    :written(book) => {
      var notes = List<u8>()
      book.each_line(number, (id, text, size) => {
        if skim.read_line(text, size, edit notes) is some(count) {
          visit(id, notes, count)
        } else if tune_on(text[..size]) is some(tune) {
          visit(id, tune.notes, tune.notes.size)
        }
      })
    }
  }
}

pub fn Source.fetch(self, ids: [Size]) -> List<Tune> {
  match self {
    :invented(seed, _) => parallel.map(ids, id => invent.tune(seed, id))
    :written(book) => {
      lines = ids.map(id => book.line_at(id))
      parallel.map(lines, line => tune_on(line) else fail Unreadable {})
    }
  }
}

// Fails if another program changes the source's file during `work`.
pub fn Source.fail_if_changed<T: Owned, E>(self, work: fn() -> T fails E | io.Error) -> T {
  if self is :written(book) and book.storage is :in_file(file, size) {
    return file.fail_if_changed(() => {
      if file.size() != size { fail file.error(:changed) }
      work()
    })
  }

  work()
}

fn tune_on(line: [u8]) -> Tune? {
  text = line.utf8() else fail Unreadable {}
  collection.parse_line(text) catch _ { fail Unreadable {} }
}

fn Book.size(self) -> Size {
  match @storage {
    :in_memory(text) => text.size
    :in_file(_, size) => size
  }
}

// Returns `most` bytes, or as many as there are.
fn Book.read(self, start: Size, most: Size) -> List<u8> {
  size = min(most, @size() - start)
  match @storage {
    :in_memory(text) => copy text.bytes[start..start + size]
    :in_file(file, _) => file.read_exact(start, size) else fail Unreadable {}
  }
}

fn Book.rest_of_line(self, start: Size) -> List<u8> {
  var most = usual_line_size
  loop {
    var bytes = @read(start, most)
    bytes.truncate(bytes.find_or_end('\n'))
    if bytes.size < most { return bytes }
    most *= 2
  }
}

// A byte order mark at the start of the book isn't part of the first title.
fn Book.line_at(self, start: Size) -> List<u8> {
  line = @rest_of_line(start)
  if start == 0 and line.strip_prefix("\u{feff}") is some(rest) { return rest }
  line
}

// Passes on each line that starts in a part: its offset, some bytes that begin with it, and its
// size.
fn Book.each_line(self, number: Size, visit: fn(Size, [u8], Size) fails Unreadable) {
  // The byte before the part shows whether a line starts with it.
  start = max(number * @part_size - 1, 0)
  bytes = @read(start, (number + 1) * @part_size - start)
  var at = if number == 0 { 0 } else { bytes.find_or_end('\n') + 1 }
  while at < bytes.size {
    end = at + bytes[at..].find_or_end('\n')
    if end < bytes.size {
      visit(start + at, bytes[at..], end - at)
    } else {
      line = @rest_of_line(start + at)
      visit(start + at, line, line.size)
    }

    at = end + 1
  }
}
