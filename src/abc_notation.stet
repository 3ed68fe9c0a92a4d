// What a line of ABC music may be made of, as README.md tells it. This is only for proofs.
import ./notation

pub spec fn accidental_sign(shift: Int?) -> [u8] {
  match shift {
    some(2) => ['^', '^']
    some(1) => ['^']
    some(0) => ['=']
    some(-1) => ['_']
    some(-2) => ['_', '_']
    else => []
  }
}

// It's that accidental, and then a letter and octave marks that spell that white key.
pub spec fn spells_note(typed: [u8], accidental: Int?, natural: Int) -> Bool {
  sign = accidental_sign(accidental)
  (accidental is none or sign.size > 0)
    and sign.size < typed.size
    and typed[..sign.size] == sign
    and (every mark in typed[sign.size + 1..] { mark is ',' | '\'' })
    and notation.number_of(typed[sign.size..]) == natural
}

spec fn is_note(typed: [u8]) -> Bool {
  any shift: Int? {
    any natural: Int { spells_note(typed, shift, natural) }
  }
}

// It runs from `opener` to the very next `closer`.
pub spec fn is_enclosed(typed: [u8], opener: u8, closer: u8) -> Bool {
  typed.size >= 2
    and typed[0] == opener
    and typed[typed.size - 1] == closer
    and not inside(typed).has(closer)
}

pub spec fn inside(typed: [u8]) -> [u8] {
  if typed.size < 2 { [] } else { typed[1..typed.size - 1] }
}

spec fn is_lone_sign(byte: u8) -> Bool {
  byte is ' ' | '\t' | '0'..='9' | '/' | '>' | '<' | 'z' | 'x' | 'Z' | ')'
    or byte is '~' | '.' | 'H' | 'L' | 'M' | 'O' | 'P' | 'S' | 'T' | 'u' | 'v' | 'y'
}

pub spec fn is_slur_or_tuplet(typed: [u8]) -> Bool {
  typed.get(0) == '(' and every at in 1..typed.size { typed[at] is '0'..='9' | ':' }
}

// A space, a length, a rest, a slur, a tuplet mark, a mark, a decoration or quoted text.
pub spec fn is_mark(typed: [u8]) -> Bool {
  (typed.size == 1 and is_lone_sign(typed[0]))
    or is_slur_or_tuplet(typed)
    or is_enclosed(typed, '"', '"')
    or (is_enclosed(typed, '!', '!') and not typed.has('|'))
}

// A bar line, a repeat sign or an ending.
pub spec fn is_barring(typed: [u8]) -> Bool {
  every byte in typed { byte is '|' | ':' | '[' | ']' | '1' | '2' }
}

// A field hides no bar of music.
pub spec fn is_field(typed: [u8]) -> Bool {
  is_enclosed(typed, '[', ']')
    and typed.size >= 4
    and typed[1].is_letter()
    and typed[2] == ':'
    and (not typed.has('|') or is_cut_time(typed))
}

// The field is "[M:C|]", with any spaces around the "C|".
spec fn is_cut_time(field: [u8]) -> Bool {
  field.get(1) == 'M' and any start in 3..field.size - 2 {
    field[start] == 'C'
      and field[start + 1] == '|'
      and every at in 3..field.size - 1 { start <= at <= start + 1 or field[at] is ' ' | '\t' }
  }
}

// The text is notes, ties and marks from end to end.
pub spec fn is_notes(text: [u8]) -> Bool {
  text.is_empty()
    or any size in 1..=text.size { is_simple(text[..size]) and is_notes(text[size..]) }
}

pub spec fn is_simple(typed: [u8]) -> Bool { is_note(typed) or typed == ['-'] or is_mark(typed) }

pub spec fn is_grace(typed: [u8]) -> Bool {
  is_enclosed(typed, '{', '}') and is_notes(inside(typed))
}

// The text is notation from end to end, and so is the inside of each chord.
pub spec fn is_music(text: [u8]) -> Bool {
  text.is_empty() or any size in 1..=text.size {
    typed = text[..size]
    is_music(text[size..])
      and (is_simple(typed)
        or is_grace(typed)
        or is_barring(typed)
        or is_field(typed)
        or (is_enclosed(typed, '[', ']') and is_music(text[1..size - 1])))
  }
}
