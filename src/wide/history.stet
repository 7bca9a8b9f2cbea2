// Every lane's saved frames, kept as ../history.stet keeps them: the newest snapshot whole, and
// each older one as its XOR with the next. Lanes rewind by different amounts, so calls take a mask.
import arrays
import cpu/simd512
import ./layout { Packer }
import ./rows { Row, Rows, lane_count, row_count }

pub type History {
  pub readonly newest: Rows,
  differences: List<Rows>,  // A ring, with frame f's XOR with the next at f modulo its size.
} where differences.size > 0

// Starts with the snapshots of frame 0. The last `capacity` frames can be undone.
pub fn History.new(packer: Packer, games: Rows, capacity: Size) -> History {
  require capacity > 0

  History {
    newest: arrays.filled_by(index => packer.packed_row(games, index)),
    differences: List.filled(capacity, [rows.zeros; row_count]),
  }
}

pub inline fn History.difference(self, frame: Size) -> read Rows {
  @differences[frame % @differences.size]
}

// Saves the games in the lanes that `playing` picks, which have just played this frame. Each other
// lane's game has to be the one that's in its newest snapshot.
pub simd fn History.push(edit self, packer: Packer, games: Rows, frame: Size, playing: Row) {
  simd512.enable()
  edit difference = @differences[frame % @differences.size]
  for index in 0..row_count {
    packed = packer.packed_row(games, index)
    for lane in 0..lane_count {
      change = @newest[index][lane] ^ packed[lane]
      difference[index][lane] = (difference[index][lane] & ~playing[lane]) | change
    }

    @newest[index] = packed
  }
}

// Undoes a frame in the lanes that `undoing` picks, for which it has to be the last one saved.
pub simd fn History.undo(edit self, frame: Size, undoing: Row) {
  simd512.enable()
  difference = @differences[frame % @differences.size]
  for index in 0..row_count {
    for lane in 0..lane_count {
      @newest[index][lane] ^= difference[index][lane] & undoing[lane]
    }
  }
}
