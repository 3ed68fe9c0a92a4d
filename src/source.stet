// Where a search's tunes come from. A source is cut into parts, which any core can go through.
import io
import parallel
import ./collection { Tune }
import ./invent
import ./skim

// An invented tune's id is its number. Any other's is the offset of its line.
pub type Source = invented(seed: Int, count: Size) | written(Book)

// A collection as text. A part has the lines that start in one stretch of `part_size` bytes.
pub data Book { storage: Storage, part_size: Size where it > 0 = 32 * 1024 }
pub type Storage = in_memory(Text) | in_file(file: io.File, size: Size)

// A line isn't a tune, or a file has changed. Reading it from the start will tell what's wrong.
pub data Unreadable {}

const tunes_in_part = 256

// Few lines are longer than this, so it's how much is read at first to find where one ends.
const usual_line_size = 1024

pub fn Source.of_text(take text: Text) -> Source { :written(Book { storage: :in_memory(text) }) }

// Returns what `of_text` was given.
pub fn Source.text(self) -> Str? {
  if self is :written(book) and book.storage is :in_memory(text) { text } else { none }
}

pub fn Source.of_file(take file: io.File) -> Source {
  size = file.size()
  :written(Book { storage: :in_file(file, size) })
}

pub fn Source.part_count(self) -> Size {
  match self {
    :invented(_, count) => count.ceil_div(tunes_in_part)
    :written(book) => book.size().ceil_div(book.part_size)
  }
}

// Space that a core uses again for each part.
pub data Buffers { text: List<u8> = [], notes: List<u8> = [] }

// Passes on each tune of a part, in any order: its id, some bytes that begin with its notes, and
// how many notes it has.
pub fn Source.each_in_part(self, number: Size, edit buffers: Buffers, visit: fn(Size, [u8], Size)) {
  match self {
    :invented(seed, count) => {
      first = number * tunes_in_part
      invent.each_melody(seed, first, min(first + tunes_in_part, count), visit)
    }
    :written(book) => book.each_in_part(number, edit buffers.text, edit buffers.notes, visit)
  }
}

pub fn Source.fetch(self, ids: [Size]) -> List<Tune> {
  match self {
    :invented(seed, _) => parallel.map(ids, id => invent.tune(seed, id))
    :written(book) => {
      var text = List<u8>()
      lines = ids.map(id => book.line_at(id, edit text))
      parallel.map(lines, line => tune_on(line) else fail Unreadable {})
    }
  }
}

pub fn Source.can_change(self) -> Bool { self is :written(book) and book.storage is :in_file(_, _) }

// Fails if the source's file gets another size or time during `work`.
pub fn Source.fail_if_changed<T: Owned, E>(self, work: fn() -> T fails E | io.Error) -> T {
  if self is :written(book) and book.storage is :in_file(file, size) {
    return file.fail_if_changed(() => {
      if file.size() != size { fail file.error(:changed) }
      work()
    })
  }

  work()
}

fn tune_on(line: [u8]) -> Tune? {
  text = line.utf8() else fail Unreadable {}
  collection.parse_line(text) catch _ { fail Unreadable {} }
}

fn Book.size(self) -> Size {
  match @storage {
    :in_memory(text) => text.size
    :in_file(_, size) => size
  }
}

// Reads from `start` to the end of the line that has the byte at `last`, and returns that size. The
// bytes go at the start of `text`, followed by a line feed and at least a block of others.
//
// With `skip_first`, the first line may be cut short. Otherwise every part in the middle of a huge
// line would read the rest of it.
fn Book.read_lines(
  self,
  start: Size,
  last: Size,
  edit text: List<u8>,
  skip_first: Bool = false,
) -> Size {
  var size = 0, wanted = last - start + usual_line_size
  loop {
    wanted = min(wanted, @size() - start)
    text.grow_to(max(text.size, wanted + 1 + skim.block_size), 0)
    @read(start + size, edit text[size..wanted])
    text[wanted] = '\n'
    end = last - start + text[last - start..].find_or_end('\n')
    if end < wanted or start + wanted == @size() { return end }
    if skip_first and not text[..end].has('\n') { return end }
    (size, wanted) = (wanted, 2 * wanted - (last - start))
  }
}

fn Book.read(self, start: Size, edit into: [u8]) {
  match @storage {
    :in_memory(text) => into.copy_from(text.bytes[start..start + into.size])
    :in_file(file, _) => if file.read_at(start, edit into) < into.size { fail Unreadable {} }
  }
}

// A byte order mark at the start of the book isn't part of the first title.
fn Book.line_at(self, start: Size, edit text: List<u8>) -> List<u8> {
  size = @read_lines(max(start - 1, 0), start, edit text)
  if start == 0 {
    return text[..size].strip_prefix("\u{feff}") else text[..size]
  }

  // If the file has changed, a line may no longer start here.
  text[..size].strip_prefix("\n") else fail Unreadable {}
}

// `text` and `notes` are scratch space.
fn Book.each_in_part(
  self,
  number: Size,
  edit text: List<u8>,
  edit notes: List<u8>,
  visit: fn(Size, [u8], Size),
) {
  // The byte before the part shows whether a line starts with it.
  start = max(number * @part_size - 1, 0)
  end = min((number + 1) * @part_size, @size())
  size = @read_lines(start, end - 1, edit text, skip_first: number > 0)
  var at = if number == 0 { 0 } else { text.find_or_end('\n') + 1 }
  while at < size {
    if skim.read_line(text[at..], edit notes) is some(line) {
      visit(start + at, notes, line.note_count)
      at += line.size + 1
    } else {
      line = text[at..].cut('\n').0
      if tune_on(line) is some(tune) { visit(start + at, tune.notes, tune.notes.size) }
      at += line.size + 1
    }
  }
}
