// Where a search's tunes come from. A source is cut into parts, which any core can go through.
part proofs/source

import io
import parallel
import ./collection { Tune }
import ./invent
import ./melody { Pitch }
import ./notation { has_tune }
import ./skim
import ./visitor { Visitor }

// An invented tune's id is its number. Any other's is the offset of its line.
pub type Source = invented(seed: Int, count: Size) | written(Book)

// A collection as text. A part has the lines that start in one stretch of `part_size` bytes.
pub data Book { storage: Storage, part_size: Size where it > 0 = 32 * 1024 }
pub type Storage = in_memory(Text) | in_file(file: io.File, size: Size)

// A line isn't a tune, or a file has changed. Reading it from the start will tell what's wrong.
pub data Unreadable {}

// The tunes that a search is meant to go through. Only claims speak of these.
pub type Contents = invented(seed: Int, count: Size) | written(text: List<u8>)

pub data Entry { id: Size, notes: List<Pitch> }

pub spec fn Contents.has(self, id: Int, notes: [u8]) -> Bool {
  opaque

  match self {
    :invented(seed, count) => 0 <= id < count and notes == invent.notes_of(seed, id)
    :written(text) => has_tune(text, id, notes)
  }
}

// A proof can't know what a file holds, so for one this only says that every read has agreed.
pub spec fn Source.holds(self, contents: Contents) -> Bool {
  match self {
    :invented(seed, count) => contents == :invented(seed, count)
    :written(book) => contents is :written(text) and book.holds(text)
  }
}

const tunes_in_part = 256

// Few lines are longer than this, so it's how much is read at first to find where one ends.
const usual_line_size = 1024

pub fn Source.of_text(take text: Text) -> Source { :written(Book { storage: :in_memory(text) }) }

// Returns what `of_text` was given.
pub fn Source.text(self) -> Str? {
  if self is :written(book) and book.storage is :in_memory(text) { text } else { none }
}

pub fn Source.of_file(take file: io.File) -> Source {
  size = file.size()
  :written(Book { storage: :in_file(file, size) })
}

pub spec fn Source.part_with(self, id: Int) -> Int {
  match self {
    :invented(_, _) => id / tunes_in_part
    :written(book) => id / book.part_size
  }
}

pub fn Source.part_count(self) -> Size {
  // Every tune is in one of the parts.
  claim every contents: Contents {
    every tune: Entry {
      if @holds(contents) and contents.has(tune.id, tune.notes) {
        0 <= @part_with(tune.id) < result
      }
    }
  }

  match self {
    :invented(_, count) => count.ceil_div(tunes_in_part)
    :written(book) => book.size().ceil_div(book.part_size)
  }
}

// Space that a core uses again for each part.
pub data Buffers { text: List<u8> = [], notes: List<u8> = [] }

pub spec fn Source.has_shown(
  self,
  visitor: any Visitor,
  contents: Contents,
  parts: [Size],
) -> Bool {
  every tune: Entry {
    if contents.has(tune.id, tune.notes)
        and (any number in parts { number == @part_with(tune.id) }) {
      visitor.has_had(tune.id, tune.notes)
    }
  }
}

// Passes on each tune of a part, in any order.
pub fn Source.each_in_part(self, number: Size, edit buffers: Buffers, edit visitor: any Visitor) {
  claim if succeeds { visitor.extends(old visitor) }
  claim every contents: Contents {
    if succeeds and @holds(contents) { @has_shown(visitor, contents, [number]) }
  }

  match self {
    :invented(seed, count) => {
      first = number * tunes_in_part
      invent.each_melody(seed, first, min(first + tunes_in_part, count), edit visitor)
    }
    :written(book) => book.each_in_part(number, edit buffers.text, edit buffers.notes, edit visitor)
  }
}

pub fn Source.fetch(self, ids: [Size]) -> List<Tune> {
  require if self is :invented(_, count) {
    every id in ids { id < count }
  }

  claim if succeeds { result.size == ids.size }
  claim every contents: Contents {
    if succeeds and @holds(contents) {
      every at, tune in result { contents.has(ids[at], tune.notes) }
    }
  }

  match self {
    :invented(seed, _) => parallel.map(ids, id => invent.tune(seed, id))
    :written(book) => book.fetch(ids)
  }
}

pub fn Source.can_change(self) -> Bool { self is :written(book) and book.storage is :in_file(_, _) }

// Fails if the source's file gets another size or time during `work`.
pub fn Source.fail_if_changed<T: Owned, E>(self, work: fn() -> T fails E | io.Error) -> T {
  if self is :written(book) and book.storage is :in_file(file, size) {
    return file.fail_if_changed(() => {
      if file.size() != size { fail file.error(:changed) }
      work()
    })
  }

  work()
}

fn tune_on(line: [u8]) -> Tune? {
  claim if succeeds {
    if result is some(tune) {
      notation.line_spells(line, tune.notes)
    } else {
      not line.has(':') or notation.is_comment(line.cut(':').0)
    }
  }

  text = line.utf8() else fail Unreadable {}
  collection.parse_line(text) catch _ { fail Unreadable {} }
}

spec fn Book.holds(self, whole: [u8]) -> Bool {
  match @storage {
    :in_memory(text) => text.bytes == whole
    :in_file(file, size) => size == whole.size and io.holds(file.name, whole)
  }
}

fn Book.size(self) -> Size {
  match @storage {
    :in_memory(text) => text.size
    :in_file(_, size) => size
  }
}

// Reads from `start` to the end of the line that has the byte at `last`, and returns that size. The
// bytes go at the start of `text`, followed by a line feed and at least a block of others.
//
// With `skip_first`, the first line may be cut short. Otherwise every part in the middle of a huge
// line would read the rest of it.
fn Book.read_lines(
  self,
  start: Size,
  last: Size,
  edit text: List<u8>,
  skip_first: Bool = false,
) -> Size {
  require start <= last < @size()
  claim if succeeds { last - start <= result < text.size and text[result] == '\n' }
  claim if succeeds { not text[last - start..result].has('\n') }
  claim every whole: List<u8> {
    if succeeds and @holds(whole) {
      appears_at(whole, text[..result], start)
        and (is_line_end(whole, start + result) or (skip_first and not text[..result].has('\n')))
    }
  }

  var size = 0, wanted = last - start + usual_line_size
  loop {
    invariant size <= text.size and last - start < wanted
    invariant every whole: List<u8> {
      if @holds(whole) { appears_at(whole, text[..size], start) }
    }

    wanted = min(wanted, @size() - start)
    text.grow_to(max(text.size, wanted + 1 + skim.block_size), 0)
    @read(start + size, edit text[size..wanted])
    text[wanted] = '\n'
    end = last - start + text[last - start..].find_or_end('\n')
    if end < wanted or start + wanted == @size() { return end }
    if skip_first and not text[..end].has('\n') { return end }
    (size, wanted) = (wanted, 2 * wanted - (last - start))
  }
}

fn Book.read(self, start: Size, edit into: [u8]) {
  claim every whole: List<u8> {
    if succeeds and @holds(whole) and start <= whole.size { appears_at(whole, into, start) }
  }

  match @storage {
    :in_memory(text) => into.copy_from(text.bytes[start..start + into.size])
    :in_file(file, _) => if file.read_at(start, edit into) < into.size { fail Unreadable {} }
  }
}

fn Book.line_at(self, start: Size, edit text: List<u8>) -> List<u8> {
  claim every whole: List<u8> {
    if succeeds and @holds(whole) { is_line_at(whole, start, result) }
  }

  size = @read_lines(max(start - 1, 0), start, edit text)

  if start == 0 { return text[..size] }

  // If the file has changed, a line may no longer start here.
  text[..size].strip_prefix("\n") else fail Unreadable {}
}

fn Book.fetch(self, ids: [Size]) -> List<Tune> {
  claim if succeeds { result.size == ids.size }
  claim every whole: List<u8> {
    if succeeds and @holds(whole) {
      every at, tune in result { has_tune(whole, ids[at], tune.notes) }
    }
  }

  var text = List<u8>(), lines = List<List<u8>>()
  for done, id in ids {
    invariant lines.size == done and every whole: List<u8> {
      if @holds(whole) {
        every at, line in lines { is_line_at(whole, ids[at], line) }
      }
    }

    lines.push(@line_at(id, edit text))
  }

  parallel.map(lines, line => tune_on(line) else fail Unreadable {})
}

// `text` and `notes` are scratch space.
fn Book.each_in_part(
  self,
  number: Size,
  edit text: List<u8>,
  edit notes: List<u8>,
  edit visitor: any Visitor,
) {
  claim if succeeds { visitor.extends(old visitor) }
  claim every whole: List<u8> {
    if succeeds and @holds(whole) {
      every id in number * @part_size..(number + 1) * @part_size {
        every tune: List<u8> {
          if has_tune(whole, id, tune) { visitor.has_had(id, tune) }
        }
      }
    }
  }

  // The byte before the part shows whether a line starts with it.
  start = max(number * @part_size - 1, 0)
  end = min((number + 1) * @part_size, @size())
  size = @read_lines(start, end - 1, edit text, skip_first: number > 0)
  first = if number == 0 { 0 } else { text.find_or_end('\n') + 1 }
  each_line(text, first, size, start, edit notes, edit visitor)
}

// Passes on the tunes whose lines start from `first` up to `end`. `text` is at `offset` in its
// book.
inline fn each_line(
  text: [u8],
  first: Size,
  end: Size,
  offset: Size,
  edit notes: List<u8>,
  edit visitor: any Visitor,
) {
  claim if succeeds {
    visitor.extends(old visitor) and has_had_lines(visitor, text, first, end, offset)
  }

  var at = first
  while at < end {
    invariant visitor.extends(old visitor) and has_had_lines(visitor, text, first, at, offset)

    if skim.read_line(text[at..], edit notes) is some(line) {
      visitor.add(offset + at, notes, line.note_count)
      at += line.size + 1
    } else {
      line = text[at..].cut('\n').0
      if tune_on(line) is some(tune) { visitor.add(offset + at, tune.notes, tune.notes.size) }
      at += line.size + 1
    }
  }
}
