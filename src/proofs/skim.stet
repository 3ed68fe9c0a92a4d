// Why the vector code reads a line's notes as the notation has them.
part of skim

spec fn stated_kind(byte: u8) -> u8 {
  claim result <= 5 and (result == 0) == is_separator(byte)

  if is_separator(byte) { return 0 }
  match byte {
    '#' => 1
    'b' => 2
    ',' => 3
    '\'' => 4
    else => 5
  }
}

// How far a letter is moved by the next two bytes, given their kinds. It's none if they're wrong.
spec fn stated_shift(second: Int, third: Int) -> Int? {
  match (second, third) {
    (0, _) => 0
    (1, 0) => 1
    (1, 3) => -11
    (1, 4) => 13
    (2, 0) => -1
    (2, 3) => -13
    (2, 4) => 11
    (3, 0) => -12
    (3, 3) => -24
    (4, 0) => 12
    (4, 4) => 24
    else => none
  }
}

// A word that starts with these four bytes is this note.
spec fn is_short_note(letter: u8, second: u8, third: u8, fourth: u8, pitch: u8) -> Bool {
  opaque

  (is_separator(second) or is_separator(third) or is_separator(fourth))
    and letter_pitch(letter) > 0
    and stated_shift(stated_kind(second), stated_kind(third)) == pitch - letter_pitch(letter)
}

proof fn short_note_is_read(text: [u8], at: Int, a: u8, b: u8, c: u8, d: u8, pitch: u8) {
  require 0 <= at < text.size, is_short_note(a, b, c, d, pitch)
  require text[at] == a,
    has_byte(text, at + 1, b),
    has_byte(text, at + 2, c),
    has_byte(text, at + 3, d)

  claim notation.pitch_of(word_at(text, at)) == Int(pitch)

  unfold is_short_note(a, b, c, d, pitch)
  size = if is_separator(b) { 1 } else if is_separator(c) { 2 } else { 3 }
  prove text[at..].find_where(byte => is_separator(byte)) == size
    or (at + size == text.size and text[at..].find_where(byte => is_separator(byte)) is none)
}

// The text is followed by a line feed, and then by anything.
spec fn has_byte(text: [u8], at: Int, byte: u8) -> Bool {
  at > text.size or (at >= 0 and byte == (text.get(at) else '\n'))
}

spec fn byte_in(block: Block, at: Int) -> u8 {
  if 0 <= at < block_size { block[at] } else { 0 }
}

// The row has the kind of the byte that's n after the start of each pair.
spec fn has_kinds(block: Block, is_first: Bool, n: Int, row: Row) -> Bool {
  every k in 0..64 {
    at = 2 * k + n
    at >= block_size
      or row[k] == if is_first and at == 0 { 0 } else { stated_kind(byte_in(block, at)) }
  }
}

spec fn has_note(block: Block, at: Int, pitch: u8) -> Bool {
  is_short_note(
    byte_in(block, at),
    byte_in(block, at + 1),
    byte_in(block, at + 2),
    byte_in(block, at + 3),
    pitch,
  )
}

// What the vectors say of pair k. `is_first` takes the block's first byte for a separator.
spec fn is_pair_read(
  block: Block,
  is_first: Bool,
  k: Int,
  starts: Bool,
  doubts: Bool,
  pitch: u8,
) -> Bool {
  opaque

  is_late = is_separator(byte_in(block, 2 * k + 1))
  at = 2 * k + 1 + Int(is_late)
  starts
      == (not is_separator(byte_in(block, at))
        and (is_separator(byte_in(block, at - 1)) or (is_first and at == 1)))
    and (doubts or has_note(block, at, pitch))
}

spec fn is_block_read(block: Block, is_first: Bool, words: Words) -> Bool {
  every k in 0..64 {
    k >= pairs_in_step
      or is_pair_read(
        block,
        is_first,
        k,
        has_bit(words.starts, k),
        has_bit(words.doubts, k),
        words.pitches[k],
      )
  }
}

// The first line feed is at `end`, or there's none and the bytes stop there.
spec fn first_line_ends_at(bytes: [u8], end: Int) -> Bool {
  0 <= end <= bytes.size
    and (end == bytes.size or bytes[end] == '\n')
    and every at in 0..end { bytes[at] != '\n' }
}

proof fn earlier_feed_is_first(block: Block, even: Row, odd: Row, even_end: Int, odd_end: Int) {
  require every k in 0..64 { even[k] == block[2 * k] and odd[k] == block[2 * k + 1] }
  require first_line_ends_at(even, even_end), first_line_ends_at(odd, odd_end)

  claim first_line_ends_at(block, min(2 * even_end, 2 * odd_end + 1))
}

// The block starts one byte before `start`.
spec fn is_block_of(text: [u8], start: Int, block: Block) -> Bool {
  0 <= start <= text.size and every at in 0..block_size {
    start + at == 0 or has_byte(text, start + at - 1, byte_in(block, at))
  }
}

// The number of set bits below bit k.
spec fn rank(mask: u64, k: Int) -> Int {
  claim 0 <= result <= max(k, 0)

  if k <= 0 { 0 } else { rank(mask, k - 1) + Int(has_bit(mask, k - 1)) }
}

// Those of the first `count` lanes that the mask picks.
spec fn picked(row: Row, mask: u64, count: Int) -> [u8] {
  claim count > 64 or result.size == rank(mask, count)

  if not (0 < count <= 64) { return [] }
  earlier = picked(row, mask, count - 1)
  if has_bit(mask, count - 1) { earlier + [row[count - 1]] } else { earlier }
}

proof fn pair_is_read(
  text: [u8],
  start: Int,
  block: Block,
  k: Int,
  starts: Bool,
  doubts: Bool,
  pitch: u8,
) {
  require is_block_of(text, start, block), 0 <= k < pairs_in_step, start + 2 * k < text.size
  require is_pair_read(block, start == 0, k, starts, doubts, pitch), not (starts and doubts)

  spec earlier = pitches_before(text, start + 2 * k)
  claim pitches_before(text, start + 2 * k + 2)
    == if starts { earlier + [some(Int(pitch))] } else { earlier }

  at = 2 * k + 1 + Int(is_separator(byte_in(block, 2 * k + 1)))
  if starts {
    short_note_is_read(
      text,
      start + at - 1,
      byte_in(block, at),
      byte_in(block, at + 1),
      byte_in(block, at + 2),
      byte_in(block, at + 3),
      pitch,
    )
  }
}

proof fn pairs_are_read(
  text: [u8],
  start: Int,
  block: Block,
  words: Words,
  starts: u64,
  notes: [u8],
  count: Int,
) {
  require is_block_of(text, start, block), is_block_read(block, start == 0, words)
  require 0 <= count <= pairs_in_step, start + 2 * count <= text.size + 1
  require every k in 0..count {
    has_bit(starts, k) == has_bit(words.starts, k)
      and not (has_bit(starts, k) and has_bit(words.doubts, k))
  }

  require spells_before(text, start, notes)
  decreases count

  claim spells_before(text, start + 2 * count, notes + picked(words.pitches, starts, count))

  if count > 0 {
    k = count - 1
    pairs_are_read(text, start, block, words, starts, notes, k)
    pair_is_read(
      text,
      start,
      block,
      k,
      has_bit(words.starts, k),
      has_bit(words.doubts, k),
      words.pitches[k],
    )
  }
}

spec fn ones_below(mask: u64, k: Int) -> Int {
  if k >= 64 { mask.count_ones() } else { (mask & ((u64(1) << max(k, 0)) - 1)).count_ones() }
}

proof fn one_more_bit(mask: u64, k: Int) {
  require 0 <= k < 64

  claim ones_below(mask, k + 1) == ones_below(mask, k) + Int(has_bit(mask, k))
}

proof fn rank_counts_ones(mask: u64, k: Int) {
  require 0 <= k <= 64

  claim rank(mask, k) == ones_below(mask, k)

  if k > 0 {
    rank_counts_ones(mask, k - 1)
    one_more_bit(mask, k - 1)
  }
}

proof fn set_bit_is_listed(byte: u8, bit: Int) {
  require 0 <= bit < 8, has_bit(byte, bit)

  claim set_bits[byte][rank(byte, bit)] == bit

  rank_counts_ones(byte, bit)
  prove set_bits[byte][ones_below(byte, bit)] == bit
}

// `eighth` starts with the lanes that byte n of the mask picks.
proof fn eighth_is_picked(row: Row, mask: u64, n: Int, eighth: [u8], count: Int) {
  require 0 <= n < 8, 0 <= count <= 8, eighth.size == 16

  spec byte = u8.wrap(mask >> (8 * n))

  require every bit in 0..8 {
    if has_bit(byte, bit) { eighth[rank(byte, bit)] == row[8 * n + bit] }
  }

  decreases count

  claim picked(row, mask, 8 * n + count) == picked(row, mask, 8 * n) + eighth[..rank(byte, count)]

  if count > 0 {
    eighth_is_picked(row, mask, n, eighth, count - 1)
    prove has_bit(byte, count - 1) == has_bit(mask, 8 * n + count - 1)
  }
}
