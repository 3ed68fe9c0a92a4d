// Why the lines that are read for a part are the book's own.
part of source

spec fn is_line_end(text: [u8], at: Int) -> Bool { at == text.size or text.get(at) == '\n' }

spec fn has_had_lines(visitor: any Visitor, text: [u8], first: Int, end: Int, offset: Int) -> Bool {
  every at in first..end {
    every tune: List<u8> {
      if has_tune(text, at, tune) { visitor.has_had(offset + at, tune) }
    }
  }
}

// As far as its notes go, `line` is the one that starts there.
spec fn is_line_at(whole: [u8], start: Int, line: [u8]) -> Bool {
  every notes: List<Pitch> {
    if notation.line_spells(line, notes) { has_tune(whole, start, notes) }
  }
}

pub proof fn id_has_one_tune(contents: Contents, id: Size, notes: [u8], others: [u8]) {
  require contents.has(id, notes), contents.has(id, others)

  claim notes == others
}
