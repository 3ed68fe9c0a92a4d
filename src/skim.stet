// Reads the notes of an ordinary line with vector instructions, 124 bytes at a time.
//
// It gives up on anything else, such as a mistake, a comment or a note of over three characters,
// and leaves that line to `collection.parse_line`.
part proofs/skim

import masks
import cpu/simd512
import ./collection
import ./melody { Pitch }
import ./notation { is_separator, letter_pitch, pitches_before, spells_before, word_at }

type Row = [u8; 64]

fn row_of(item: fn(Int) -> u8) -> Row {
  var row = [u8(0); 64]
  for k in 0..64 { row[k] = item(k) }
  row
}

// A block is read as 64 pairs of bytes. A note can only start after a separator, so each pair leads
// to one at most. The last two pairs are only there to finish the notes before them.
pub const block_size = 128
const pairs_in_step = 62

type Block = [u8; block_size]

// What a byte means after a note's letter is its position here, plus 1.
const signs = "#b,'"
const separator: u8 = 0
const flat: u8 = 2
const other: u8 = 5

const kinds = row_of(byte => {
  if melody.separators.has(u8(byte)) { return separator }
  signs.find(u8(byte)).map(at => u8(at + 1)) else other
})

// A flat and a bar line are past the end of the table.
inline fn kind_of(byte: u8) -> u8 {
  claim result == stated_kind(byte)

  kind = kinds[min(byte, 63)]
  if byte == 'b' { flat } else if byte == '|' { separator } else { kind }
}

// The tables are made by the plain reader. They hold this for a word that it refuses.
const refused: u8 = 128

fn pitch_of(word: Str) -> Pitch? {
  melody.parse(word).first() catch _ { none }
}

// This is indexed by a byte less 64.
const letter_pitches = row_of(at => pitch_of("{Char(u8(64 + at))}") else refused)

fn sign_of(kind: Int) -> Str {
  if kind == 0 { " " } else { signs.slice(kind - 1, kind) else "?" }
}

// How far the two bytes after a letter move it, indexed by their kinds as two octal digits.
const shifts = row_of(at => {
  if at / 8 == Int(separator) { return 0 }
  pitch_of("C{sign_of(at / 8)}{sign_of(at % 8)}").map(pitch => pitch -% 60) else refused
})

// Lists the set bits of each byte.
const set_bits = List.filled_by(256, mask => {
  var lanes = [u8(0); 16]
  for at, bit in [0, 1, 2, 3, 4, 5, 6, 7].filter(bit => (mask >> bit) & 1 == 1) {
    lanes[at] = u8(bit)
  }

  lanes
})

inline fn from_next_pair(row: Row) -> Row {
  claim every k in 0..63 { result[k] == row[k + 1] }

  var next = [u8(0); 64]
  for k in 0..64 { next[k] = row[(k + 1) % 64] }
  next
}

// Bit k of `starts` says that a word follows pair k, and that of `doubts` that it may not be a
// note. `end` is the position of the first line feed, or is past the block if there's none.
data Words { pitches: Row, starts: u64, doubts: u64, end: Int }

// A lane of `keep` is 0 to take its pair's first byte for a separator, and otherwise 255.
inline fn read_block(block: Block, keep: Row) -> Words {
  proved require keep[0] is 0 | 255 and every k in 1..64 { keep[k] == 255 }
  claim is_block_read(block, keep[0] == 0, result)
  claim first_line_ends_at(block, result.end)

  var even = [u8(0); 64], odd = [u8(0); 64], after = [[u8(0); 64]; 6]
  for k in 0..64 { even[k] = block[2 * k] }
  for k in 0..64 { odd[k] = block[2 * k + 1] }

  // Row n has the kind of the byte that's n after the start of each pair.
  for k in 0..64 { after[0][k] = kind_of(even[k]) & keep[k] }
  for k in 0..64 { after[1][k] = kind_of(odd[k]) }
  for n in 2..6 {
    invariant every done in 0..n { has_kinds(block, keep[0] == 0, done, after[done]) }

    after[n] = from_next_pair(after[n - 2])
  }

  next_even = from_next_pair(even)
  var pitches = [u8(0); 64], starts = [u8(0); 64], doubts = [u8(0); 64]
  for k in 0..64 {
    invariant every done in 0..min(k, pairs_in_step) {
      is_pair_read(block, keep[0] == 0, done, starts[done] != 0, doubts[done] != 0, pitches[done])
    }

    is_late = after[1][k] == separator
    letter = if is_late { next_even[k] } else { odd[k] }
    second = if is_late { after[3][k] } else { after[2][k] }
    third = if is_late { after[4][k] } else { after[3][k] }
    fourth = if is_late { after[5][k] } else { after[4][k] }
    (pitches[k], doubts[k]) = look_up(letter, second, third, fourth)
    starts[k] = if is_late { after[2][k] } else if after[0][k] == separator { 1 } else { 0 }
    prove if k < pairs_in_step {
      is_pair_read(block, keep[0] == 0, k, starts[k] != 0, doubts[k] != 0, pitches[k])
    } by {
      at = 2 * k + 1 + Int(is_late)
      prove letter == byte_in(block, at) and second == stated_kind(byte_in(block, at + 1))
      prove third == stated_kind(byte_in(block, at + 2))
        and fourth == stated_kind(byte_in(block, at + 3))
      prove doubts[k] != 0 or has_note(block, at, pitches[k])
    }
  }

  (even_end, odd_end) = (first_line_feed(even), first_line_feed(odd))
  proof earlier_feed_is_first(block, even, odd, even_end, odd_end)
  Words {
    pitches,
    starts: nonzero_lanes(starts),
    doubts: nonzero_lanes(doubts),
    end: min(2 * even_end, 2 * odd_end + 1),
  }
}

// Takes a word's first byte and the kinds of the next three. Returns its pitch, and 0 if that's
// beyond doubt.
inline fn look_up(letter: u8, second: u8, third: u8, fourth: u8) -> (u8, u8) {
  claim if result.1 == 0 and second <= 5 and third <= 5 {
    (second == 0 or third == 0 or fourth == 0)
      and letter_pitch(letter) > 0
      and stated_shift(second, third) == result.0 - letter_pitch(letter)
  }

  natural = letter_pitches[min(letter -% 64, 63)]
  shift = shifts[((second <<% 3) | third) & 63]

  is_refused = (natural == refused) | (shift == refused)
  (natural +% shift, if is_refused { other } else { min(min(second, third), fourth) })
}

inline fn nonzero_lanes(row: Row) -> u64 {
  claim every k in 0..64 { has_bit(result, k) == (row[k] != 0) }

  masks.bitmask_x64(k => row[k] != 0)
}

inline fn first_line_feed(row: Row) -> Int {
  claim first_line_ends_at(row, result)

  masks.first_set_bit(masks.bitmask_x64(k => row[k] == '\n'))
}

const all_but_first = row_of(k => if k == 0 { 0 } else { 255 })

// `size` leaves out the line feed.
pub data Line { size: Size, note_count: Size }

// Reads the first line of `text` into the start of `notes`. The line has to end with a line feed,
// and be followed by a block's worth of other bytes.
pub simd fn read_line(text: [u8], edit notes: List<u8>) -> Line? {
  claim if result is some(line) {
    text.find('\n') == line.size
      and line.note_count <= notes.size
      and notation.line_spells(text[..line.size], notes[..line.note_count])
      and not notation.has_stray_sharp(text[..line.size])
  }

  simd512.enable()
  var at = try title_size(text)
  spec (colon, size) = (at, text.find_or_end('\n'))
  spec typed = text[colon + 1..size]
  var count: Size = 0, keep = all_but_first  // The first block starts at the colon.
  loop {
    decreases text.size - at
    invariant keep[0] == (if at == colon { 0 } else { 255 }) and every k in 1..64 { keep[k] == 255 }

    // Every word that starts before this block has been read.
    invariant spells_before(typed, at - colon, notes[..count])

    block = first_block(text[at..])
    words = read_block(block, keep)
    keep = [255; 64]

    // A pair that has the line feed in it would lead to the next line's first word.
    pairs = min(words.end / 2, pairs_in_step)
    starts = try sure_starts(words, pairs)
    proof pairs_are_read(typed, at - colon, block, words, starts, notes[..count], pairs)
    prove every k in pairs..65 {
      picked(words.pitches, starts, k) == picked(words.pitches, starts, pairs)
    }

    add_picked(words.pitches, starts, edit notes, edit count)
    if words.end <= 2 * pairs_in_step {
      proof notation.notes_have_no_comment(typed, notes[..count])
      return Line { size: at + words.end, note_count: count }
    }

    at += 2 * pairs_in_step
  }
}

inline fn first_block(text: [u8]) -> Block {
  claim text.size >= block_size and every k in 0..block_size { result[k] == text[k] }

  bytes = text[..block_size]
  var block = [u8(0); block_size]
  for k in 0..block_size { block[k] = bytes[k] }
  block
}

// Returns which of the first pairs lead to words, or none if any of those may not be a note.
inline fn sure_starts(words: Words, pairs: Int) -> u64? {
  proved require 0 <= pairs <= pairs_in_step
  claim if result is some(sure) {
    every k in 0..64 {
      has_bit(sure, k) == (k < pairs and has_bit(words.starts, k))
        and not (has_bit(sure, k) and has_bit(words.doubts, k))
    }
  }

  starts = words.starts & ((u64(1) << pairs) - 1)
  if starts & words.doubts == 0 { starts } else { none }
}

// Adds the lanes that `mask` picks to the first `count` notes.
inline fn add_picked(row: Row, mask: u64, edit notes: List<u8>, edit count: Size) {
  proved require count <= notes.size
  claim count <= notes.size and notes[..count] == (old notes)[..old count] + picked(row, mask, 64)

  if notes.size < count + 80 { notes.grow_to(2 * count + 512, 0) }
  pack(row, mask, edit notes[count..count + 80])
  proof rank_counts_ones(mask, 64)
  count += mask.count_ones()
}

const title_ends = ascii_set(":\n")

spec fn ends_title(text: [u8], at: Int) -> Bool {
  text.get(at) == ':' and every k in 0..at { text[k] is not ':' | '\n' }
}

inline fn title_size(text: [u8]) -> Size? {
  claim if result is some(end) { ends_title(text, end) and notation.is_title(text[..end]) }

  // Most titles are short and ASCII, have no #, and start with something visible.
  start = text[..64]
  stops = masks.bitmask_x64(k => {
    (start[k] == ':') | (start[k] == '\n') | (start[k] == '#') | (start[k] >= 128)
  })

  size = masks.first_set_bit(stops)
  if text[size] == ':' and size > 0 and text[0] is '!'..='~' { size } else { any_title_size(text) }
}

fn any_title_size(text: [u8]) -> Size? {
  claim if result is some(end) { ends_title(text, end) and notation.is_title(text[..end]) }

  size = try text.find_in(title_ends)
  if text[size] != ':' { return none }
  if collection.start_of(try text[..size].utf8()) is :title { size } else { none }
}

// Puts the lanes that `mask` picks at the start of `out`, and leaves rubbish after them.
inline fn pack(row: Row, mask: u64, edit out: [u8]) {
  require out.size == 80
  claim out[..rank(mask, 64)] == picked(row, mask, 64)

  for n in 0..8 {
    invariant out[..rank(mask, 8 * n)] == picked(row, mask, 8 * n)

    eighth = pack_eighth(row, n, u8.wrap(mask >> (8 * n)))
    at = (mask & ((u64(1) << (8 * n)) - 1)).count_ones()
    proof rank_counts_ones(mask, 8 * n)
    proof eighth_is_picked(row, mask, n, eighth, 8)
    out[at..at + 16].copy_from(eighth)
  }
}

// The same for the eight lanes from `8 * n` on.
inline fn pack_eighth(row: Row, n: Int, mask: u8) -> [u8; 16] {
  proved require 0 <= n < 8
  claim every bit in 0..8 {
    if has_bit(mask, bit) { result[rank(mask, bit)] == row[8 * n + bit] }
  } by {
    set_bit_is_listed(mask, bit)
  }

  lanes = set_bits[mask]
  var piece = [u8(0); 16], packed = [u8(0); 16]
  for k in 0..16 { piece[k] = row[n / 2 * 16 + k] }
  for k in 0..16 { packed[k] = piece[(lanes[k] | u8(n % 2 * 8)) & 15] }
  packed
}
