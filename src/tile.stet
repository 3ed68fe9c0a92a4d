// Turns pieces of tunes into columns, which have an interval from each of 64 tunes.
pub const lane_count = 64
pub const piece_size = 16

pub type Column = [u8; lane_count]

// A piece of each of 64 tunes, as MIDI numbers. `offset` says where a lane's piece starts.
pub type Tile = [u8; lane_count * piece_size]

// Vectors are quickest to shuffle within each 16 bytes, and with this order that's all it takes.
pub inline fn offset(lane: Size) -> Size { lane % 16 * 64 + lane / 16 % 4 * 16 }

// Passes on, for each of the 16 places in a piece, the intervals that lead to the notes there. They
// wrap around as bytes. `last` has each lane's note before the tile, and is moved on to its end.
pub inline fn each_column(tile: Tile, edit last: Column, visit: fn(Int, Column)) {
  var rows = [[u8(0); lane_count]; piece_size]
  for n in 0..piece_size {
    for k in 0..lane_count { rows[n][k] = tile[n * lane_count + k] }
  }

  notes = riffle(riffle(riffle(riffle(rows))))
  var before = copy last
  for n in 0..piece_size {
    var intervals = [u8(0); lane_count]
    for k in 0..lane_count { intervals[k] = notes[n][k] -% before[k] }
    visit(n, intervals)
    before = notes[n]
  }

  last = before
}

// Interleaves the top rows with the bottom ones. Doing so four times transposes each 16 by 16
// square.
inline fn riffle(rows: [Column; piece_size]) -> [Column; piece_size] {
  var out = [[u8(0); lane_count]; piece_size]
  for n in 0..piece_size {
    for k in 0..lane_count {
      from = k / 16 * 16 + n % 2 * 8 + k % 16 / 2
      out[n][k] = if k % 2 == 0 { rows[n / 2][from] } else { rows[n / 2 + 8][from] }
    }
  }

  out
}
