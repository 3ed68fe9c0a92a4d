// Reads the notes of an ordinary line with vector instructions, 124 bytes at a time.
//
// It gives up on anything else, such as a mistake or a note of over three characters, and leaves
// that line to `collection.parse_line`.
import masks
import cpu/simd512
import ./melody { Pitch }

type Row = [u8; 64]

fn row_of(item: fn(Int) -> u8) -> Row {
  var row = [u8(0); 64]
  for k in 0..64 { row[k] = item(k) }
  row
}

// A block is read as 64 pairs of bytes. A note can only start after a separator, so each pair leads
// to one at most. The last two pairs are only there to finish the notes before them.
pub const block_size = 128
const pairs_in_step = 62

// What a byte means after a note's letter is its position here, plus 1.
const signs = "#b,'"
const separator: u8 = 0
const flat: u8 = 2
const other: u8 = 5

const kinds = row_of(byte => {
  if melody.separators.has(u8(byte)) { return separator }
  signs.find(u8(byte)).map(at => u8(at + 1)) else other
})

// A flat and a bar line are past the end of the table.
inline fn kind_of(byte: u8) -> u8 {
  kind = kinds[min(byte, 63)]
  if byte == 'b' { flat } else if byte == '|' { separator } else { kind }
}

// The tables are made by the plain reader. They hold this for a word that it refuses.
const refused: u8 = 128

fn pitch_of(word: Str) -> Pitch? {
  melody.parse(word).first() catch _ { none }
}

// This is indexed by a byte less 64.
const letter_pitches = row_of(at => pitch_of("{Char(u8(64 + at))}") else refused)

fn sign_of(kind: Int) -> Str {
  if kind == 0 { " " } else { signs.slice(kind - 1, kind) else "?" }
}

// How far the two bytes after a letter move it, indexed by their kinds as two octal digits.
const shifts = row_of(at => {
  if at / 8 == Int(separator) { return 0 }
  pitch_of("C{sign_of(at / 8)}{sign_of(at % 8)}").map(pitch => pitch -% 60) else refused
})

// Lists the set bits of each byte.
const set_bits = List.filled_by(256, mask => {
  var lanes = [u8(0); 16]
  for at, bit in [0, 1, 2, 3, 4, 5, 6, 7].filter(bit => (mask >> bit) & 1 == 1) {
    lanes[at] = u8(bit)
  }

  lanes
})

inline fn from_next_pair(row: Row) -> Row {
  var next = [u8(0); 64]
  for k in 0..64 { next[k] = row[(k + 1) % 64] }
  next
}

// Bit k of `starts` says that a word follows pair k, and that of `doubts` that it may not be a
// note. `end` is the position of the first line feed, or is past the block if there's none.
data Words { pitches: Row, starts: u64, doubts: u64, end: Int }

// A lane of `keep` is 0 to take its pair's first byte for a separator, and otherwise 255.
inline fn read_block(block: [u8; block_size], keep: Row) -> Words {
  var even = [u8(0); 64], odd = [u8(0); 64], after = [[u8(0); 64]; 6]
  for k in 0..64 { even[k] = block[2 * k] }
  for k in 0..64 { odd[k] = block[2 * k + 1] }

  // Row n has the kind of the byte that's n after the start of each pair.
  for k in 0..64 { after[0][k] = kind_of(even[k]) & keep[k] }
  for k in 0..64 { after[1][k] = kind_of(odd[k]) }
  for n in 2..6 { after[n] = from_next_pair(after[n - 2]) }

  next_even = from_next_pair(even)
  var pitches = [u8(0); 64], starts = [u8(0); 64], doubts = [u8(0); 64]
  for k in 0..64 {
    is_late = after[1][k] == separator
    letter = if is_late { next_even[k] } else { odd[k] }
    second = if is_late { after[3][k] } else { after[2][k] }
    third = if is_late { after[4][k] } else { after[3][k] }
    fourth = if is_late { after[5][k] } else { after[4][k] }
    natural = letter_pitches[min(letter -% 64, 63)]
    shift = shifts[((second <<% 3) | third) & 63]
    pitches[k] = natural +% shift
    starts[k] = if is_late { after[2][k] } else if after[0][k] == separator { 1 } else { 0 }
    is_refused = (natural == refused) | (shift == refused)
    doubts[k] = if is_refused { other } else { min(min(second, third), fourth) }
  }

  Words {
    pitches,
    starts: masks.bitmask_x64(k => starts[k] != 0),
    doubts: masks.bitmask_x64(k => doubts[k] != 0),
    end: min(2 * first_line_feed(even), 2 * first_line_feed(odd) + 1),
  }
}

inline fn first_line_feed(row: Row) -> Int {
  masks.first_set_bit(masks.bitmask_x64(k => row[k] == '\n'))
}

const all_but_first = row_of(k => if k == 0 { 0 } else { 255 })

// `size` leaves out the line feed.
pub data Line { size: Size, note_count: Size }

// Reads the first line of `text` into the start of `notes`. The line has to end with a line feed,
// and be followed by a block's worth of other bytes.
pub simd fn read_line(text: [u8], edit notes: List<u8>) -> Line? {
  simd512.enable()
  var at = try title_size(text)
  var count: Size = 0, keep = all_but_first  // The first block starts at the colon.
  loop {
    decreases text.size - at

    bytes = text[at..at + block_size]
    var block = [u8(0); block_size]
    for k in 0..block_size { block[k] = bytes[k] }
    words = read_block(block, keep)
    keep = [255; 64]

    // A pair that has the line feed in it would lead to the next line's first word.
    starts = words.starts & ((u64(1) << min(words.end / 2, pairs_in_step)) - 1)
    if starts & words.doubts != 0 { return none }
    if notes.size < count + 80 { notes.grow_to(2 * count + 512, 0) }
    pack(words.pitches, starts, edit notes[count..count + 80])
    count += starts.count_ones()
    if words.end <= 2 * pairs_in_step { return Line { size: at + words.end, note_count: count } }
    at += 2 * pairs_in_step
  }
}

const title_ends = ascii_set(":\n")

inline fn title_size(text: [u8]) -> Size? {
  // Most titles are short and ASCII, and start with something visible.
  start = text[..64]
  stops = masks.bitmask_x64(k => (start[k] == ':') | (start[k] == '\n') | (start[k] >= 128))
  size = masks.first_set_bit(stops)
  if text[size] == ':' and size > 0 and text[0] is '!'..='~' { size } else { any_title_size(text) }
}

fn any_title_size(text: [u8]) -> Size? {
  size = try text.find_in(title_ends)
  title = try text[..size].utf8()
  if text[size] == ':' and not title.is_blank() { size } else { none }
}

// Puts the lanes that `mask` picks at the start of `out`, and leaves rubbish after them.
inline fn pack(row: Row, mask: u64, edit out: [u8]) {
  require out.size == 80

  var eighths = [[u8(0); 16]; 8]
  for n in 0..8 {
    lanes = set_bits[u8.wrap(mask >> (8 * n))]
    var piece = [u8(0); 16]
    for k in 0..16 { piece[k] = row[n / 2 * 16 + k] }
    for k in 0..16 { eighths[n][k] = piece[(lanes[k] | u8(n % 2 * 8)) & 15] }
    at = (mask & ((u64(1) << (8 * n)) - 1)).count_ones()
    out[at..at + 16].copy_from(eighths[n])
  }
}
