// What typed notes mean, as README.md tells it. This is only for proofs, and both readers of notes
// claim to follow it.

pub spec fn is_separator(byte: u8) -> Bool { byte is ' ' | '\t' | '\r' | '\n' | '|' }

// A letter's MIDI number, or 0 if it isn't a note's.
pub spec fn letter_pitch(letter: u8) -> Int {
  match letter {
    'C' => 60
    'D' => 62
    'E' => 64
    'F' => 65
    'G' => 67
    'A' => 69
    'B' => 71
    'c' => 72
    'd' => 74
    'e' => 76
    'f' => 77
    'g' => 79
    'a' => 81
    'b' => 83
    else => 0
  }
}

// How many octaves a note's octave marks go up, if they're all commas or all apostrophes.
spec fn octaves(octave_marks: [u8]) -> Int? {
  if every byte in octave_marks { byte == ',' } { return -octave_marks.size }
  if every byte in octave_marks { byte == '\'' } { return octave_marks.size }
  none
}

// A word's MIDI number, which may be off the piano.
pub spec fn number_of(word: [u8]) -> Int? {
  if word.size == 0 or letter_pitch(word[0]) == 0 { return none }
  natural = letter_pitch(word[0])
  if word.get(1) == '#' { return natural + 1 + 12 * (try octaves(word[2..])) }
  if word.get(1) == 'b' { return natural - 1 + 12 * (try octaves(word[2..])) }
  natural + 12 * (try octaves(word[1..]))
}

// This is none for a mistyped note.
pub spec fn pitch_of(word: [u8]) -> Int? {
  opaque

  if number_of(word) is some(number) and 21 <= number <= 108 { number } else { none }
}

pub spec fn starts_word(text: [u8], at: Int) -> Bool {
  0 <= at < text.size and not is_separator(text[at]) and (at == 0 or is_separator(text[at - 1]))
}

pub spec fn word_at(text: [u8], at: Int) -> [u8] {
  opaque

  if not (0 <= at <= text.size) { return [] }
  rest = text[at..]
  rest[..rest.find_where(byte => is_separator(byte)) else rest.size]
}

// The pitch of each word that starts before `end`.
pub spec fn pitches_before(text: [u8], end: Int) -> [Int?] {
  if end <= 0 { return [] }
  earlier = pitches_before(text, end - 1)
  if starts_word(text, end - 1) { earlier + [pitch_of(word_at(text, end - 1))] } else { earlier }
}

pub spec fn spells_before(text: [u8], end: Int, notes: [u8]) -> Bool {
  pitches = pitches_before(text, end)
  notes.size == pitches.size and every at, note in notes { pitches[at] == Int(note) }
}

// Every word of the text is a note, and these are all of them, in order.
pub spec fn spells(text: [u8], notes: [u8]) -> Bool { spells_before(text, text.size, notes) }

// A # also starts a comment at the start of a line, which `is_comment` covers.
pub spec fn starts_comment(text: [u8], at: Int) -> Bool {
  0 < at < text.size and text[at] == '#' and text[at - 1] is ' ' | '\t'
}

pub spec fn has_comment(text: [u8]) -> Bool {
  any at in 0..text.size { starts_comment(text, at) }
}

// Where the first comment from `from` on starts, or else where the text ends.
pub spec fn comment_start(text: [u8], from: Int) -> Int {
  decreases text.size - from

  claim min(from, text.size) <= result <= text.size
  claim result == text.size or starts_comment(text, result)
  claim every at in from..result { not starts_comment(text, at) }

  if from >= text.size { return text.size }
  if starts_comment(text, from) { from } else { comment_start(text, from + 1) }
}

pub spec fn before_comment(text: [u8]) -> [u8] { text[..comment_start(text, 0)] }

// Every word is spelled as a note, though it may be off the piano.
pub spec fn is_all_notes(text: [u8]) -> Bool {
  every at in 0..text.size {
    if starts_word(text, at) { number_of(word_at(text, at)) is not none }
  }
}

// What looks like a comment after the line's colon has only notes, up to any next one.
pub spec fn has_stray_sharp(line: [u8]) -> Bool {
  colon = line.find(':') else return false
  typed = line[colon + 1..]
  start = comment_start(typed, 0)
  start < typed.size and is_all_notes(before_comment(typed[start + 1..]))
}

// Only those at the start of the text are left out.
pub spec fn without_byte_order_marks(text: [u8]) -> [u8] {
  if text is [0xef, 0xbb, 0xbf, ..] { without_byte_order_marks(text[3..]) } else { text }
}

// A line that starts like this has nothing but a comment.
pub spec fn is_comment(start: [u8]) -> Bool {
  without_byte_order_marks(start).get(0) == '#'
    or (has_comment(start) and before_comment(start).utf8() is some(kept) and kept.is_blank())
}

// The colon after this is in no comment. A # inside an ABC book's title doesn't start one.
pub spec fn is_title(head: [u8]) -> Bool {
  opaque

  not is_comment(head)
    and (not has_comment(head) or (head.ends_with(")") and head.contains(" (no. ")))
}

// In a file, the notes are all that follows a line's first colon, up to any comment.
pub spec fn line_spells(line: [u8], notes: [u8]) -> Bool {
  line.find(':') is some(colon)
    and is_title(line[..colon])
    and spells(before_comment(line[colon + 1..]), notes)
}

// The line that goes on from `at`, without its line feed.
pub spec fn line_at(text: [u8], at: Int) -> [u8] {
  if not (0 <= at <= text.size) { return [] }
  text[at..at + text[at..].find_or_end('\n')]
}

// A file has a tune with these notes, whose line starts at `at`.
pub spec fn has_tune(text: [u8], at: Int, notes: [u8]) -> Bool {
  (at == 0 or text.get(at - 1) == '\n') and line_spells(line_at(text, at), notes)
}

pub spec fn has_mistake(text: [u8]) -> Bool {
  any at in 0..text.size {
    starts_word(text, at) and pitch_of(word_at(text, at)) is none
  }
}

// A mistyped note is never skipped, or read as some other note.
pub proof fn mistake_spells_nothing(text: [u8], notes: [u8]) {
  require spells(text, notes)

  claim not has_mistake(text)
}

// A text that's all notes has no comment, since no note starts with #.
pub proof fn notes_have_no_comment(text: [u8], notes: [u8]) {
  require spells(text, notes)

  claim before_comment(text) == text

  mistake_spells_nothing(text, notes)
}

// Whatever is jotted after a tune's notes, it's the same tune.
pub proof fn comment_is_never_searched(line: [u8], space: u8, jotted: [u8], notes: [u8]) {
  require line.has(':'), space is ' ' | '\t'

  claim line_spells(line + [space, '#'] + jotted, notes) == line_spells(line + [space], notes)
}

// A line that starts with # is no tune, even after byte order marks.
pub proof fn set_aside_is_never_searched(text: [u8], at: Int, notes: [u8]) {
  require 0 <= at <= text.size, without_byte_order_marks(text[at..]).get(0) == '#'

  claim not has_tune(text, at, notes)

  line = line_at(text, at)
  cut_keeps_hash(text[at..], line.size)
}

proof fn cut_keeps_hash(text: [u8], end: Int) {
  require without_byte_order_marks(text).get(0) == '#',
    end == text.size or text.get(end) is some(':' | '\n')

  claim without_byte_order_marks(text[..end]).get(0) == '#'

  if text is [0xef, 0xbb, 0xbf, ..] { cut_keeps_hash(text[3..], end - 3) }
}

// Two files that are joined have the first one's tunes and then the second's, and no others.
pub proof fn joining_keeps_tunes(first: [u8], second: [u8], at: Int, notes: [u8]) {
  require first.last() == '\n'

  claim has_tune(first + second, at, notes)
    == if at < first.size {
      has_tune(first, at, notes)
    } else {
      has_tune(second, at - first.size, notes)
    }
}
