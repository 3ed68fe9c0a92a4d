// Turns pieces of tunes into columns, which have an interval from each of 64 tunes.
pub const lane_count = 64
pub const piece_size = 16

pub type Column = [u8; lane_count]

// A piece of each of 64 tunes, as MIDI numbers. `offset` says where a lane's piece starts.
pub type Tile = [u8; lane_count * piece_size]

// Vectors are quickest to shuffle within each 16 bytes, and with this order that's all it takes.
pub inline fn offset(lane: Size) -> Size { lane % 16 * 64 + lane / 16 % 4 * 16 }

// Note n of a lane's piece.
pub spec fn note_in(tile: Tile, lane: Int, n: Int) -> u8 {
  if 0 <= lane < lane_count and 0 <= n < piece_size { tile[offset(lane) + n] } else { 0 }
}

// The interval that leads to that note, as a byte. `last` has each lane's note before the tile.
pub spec fn interval_in(tile: Tile, last: Column, lane: Int, n: Int) -> u8 {
  if not (0 <= lane < lane_count) { return 0 }
  note_in(tile, lane, n) -% if n == 0 { last[lane] } else { note_in(tile, lane, n - 1) }
}

// Returns a column of notes for each of the 16 places in a piece.
inline fn transpose(tile: Tile) -> [Column; piece_size] {
  claim every n in 0..piece_size {
    every k in 0..lane_count { result[n][k] == note_in(tile, k, n) }
  }

  var rows = [[u8(0); lane_count]; piece_size]
  for n in 0..piece_size {
    for k in 0..lane_count { rows[n][k] = tile[n * lane_count + k] }
  }

  riffle(riffle(riffle(riffle(rows))))
}

// Passes on, for each of the 16 places in a piece, the intervals that lead to the notes there. They
// wrap around as bytes. `last` has each lane's note before the tile, and is moved on to its end.
pub inline fn each_column(tile: Tile, edit last: Column, visit: fn(Int, Column)) {
  notes = transpose(tile)
  var before = copy last
  for n in 0..piece_size {
    invariant every k in 0..lane_count {
      before[k] == if n == 0 { last[k] } else { notes[n - 1][k] }
    }

    var intervals = [u8(0); lane_count]
    for k in 0..lane_count { intervals[k] = notes[n][k] -% before[k] }
    visit(n, intervals)
    before = notes[n]
  }

  last = before
}

// Interleaves the top rows with the bottom ones. Doing so four times transposes each 16 by 16
// square.
inline fn riffle(rows: [Column; piece_size]) -> [Column; piece_size] {
  claim every n in 0..piece_size {
    every k in 0..lane_count {
      result[n][k] == rows[n / 2 + k % 2 * 8][k / 16 * 16 + n % 2 * 8 + k % 16 / 2]
    }
  }

  var out = [[u8(0); lane_count]; piece_size]
  for n in 0..piece_size {
    for k in 0..lane_count {
      from = k / 16 * 16 + n % 2 * 8 + k % 16 / 2
      out[n][k] = if k % 2 == 0 { rows[n / 2][from] } else { rows[n / 2 + 8][from] }
    }
  }

  out
}
