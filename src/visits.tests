// A visitor for the other tests, which keeps whatever it's given.
import ./visitor { Visitor }

pub data Visits { tunes: List<(Size, List<u8>)> = [] }

pub Visits is Visitor {
  fn add(edit self, id: Size, notes: [u8], size: Size) { @tunes.push((id, notes[..size])) }

  spec fn has_had(self, id: Int, notes: [u8]) -> Bool {
    any tune in @tunes { tune.0 == id and tune.1 == notes }
  }

  spec fn extends(self, earlier: Visits) -> Bool { earlier.tunes.is_prefix_of(@tunes) }
}

pub fn Visits.by_id(self) -> List<(Size, List<u8>)> { @tunes.sorted_by(tune => tune.0) }
