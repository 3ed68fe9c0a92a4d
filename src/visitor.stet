// How a source of tunes hands them to a search.

// Takes a collection's tunes as they go by. Unlike a closure, it can be claimed to have had them.
pub trait Visitor {
  // Only the first `size` notes are the tune's.
  add(edit self, id: Size, notes: [u8], size: Size)
    require size <= notes.size

  spec has_had(self, id: Int, notes: [u8]) -> Bool

  // Nothing has been lost since it was `earlier`.
  spec extends(self, earlier: Self) -> Bool
}
