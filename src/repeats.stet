// Plays out a tune's repeats, as its notes and bar lines go by.
import ./abc_token { Bar, Ending }
import ./melody { Pitch }

// The positions are in `played`.
pub type Player {
  pub readonly played: List<Pitch> = [],
  start: Size = 0,             // where the next ":|" goes back to
  is_open: Bool = false,       // A "|:" is at `start`.
  first_ending: Size? = none,  // where the notes begin that aren't played again
}

pub fn Player.new() -> Player { Player {} }

pub fn Player.add(edit self, pitch: Pitch) { @played.push(pitch) }

pub fn Player.start_ending(edit self, ending: Ending) {
  if ending is :first and @first_ending is none { @first_ending = @played.size }
}

pub fn Player.pass(edit self, bar: Bar) {
  // No note is lost or changed, and a repeat only adds a stretch that has been played already.
  spec before = old @played
  claim @played.starts_with(before)
  claim any from in 0..=before.size { before[from..].starts_with(@played[before.size..]) }

  if bar is :repeat_end | :repeat_end_and_start {
    again = copy @played[@start..@first_ending else @played.size]
    @played.extend(again)
  }

  match bar {
    :single => {}
    :double => if not @is_open { @start_section(is_open: false) }
    :repeat_end => @start_section(is_open: false)
    :repeat_start | :repeat_end_and_start => @start_section(is_open: true)
  }
}

fn Player.start_section(edit self, is_open: Bool) {
  @start = @played.size
  @is_open = is_open
  @first_ending = none
}
