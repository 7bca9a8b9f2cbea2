// Every lane's saved frames, kept as ../history.stet keeps them: the newest snapshot whole, and
// each older one as its XOR with the next. Lanes rewind by different amounts, so calls take a mask.
import cpu/simd512
import ./layout { Packer }
import ./rows { Row, Rows, at_least, lane_count, row_count }

pub type History {
  pub readonly newest: Rows,
  differences: List<Rows>,  // A ring, with frame f's XOR with the next at f modulo its size.
  packed: Rows = [rows.zeros; row_count],  // Room for the snapshots that are being saved.
}

// Starts with the snapshots of frame 0. The last `capacity` frames can be undone.
pub fn History.new(packer: Packer, games: Rows, capacity: Size) -> History {
  require capacity > 0

  History {
    newest: packer.snapshots(games),
    differences: List.filled(capacity, [rows.zeros; row_count]),
  }
}

pub inline fn History.difference(self, frame: Size) -> read Rows {
  @differences[frame % @differences.size]
}

// Saves the games in the lanes that `playing` picks, which have just played this frame. Each other
// lane's game has to be the one that's in its newest snapshot.
pub simd fn History.push(edit self, packer: Packer, games: Rows, frame: Size, playing: Row) {
  simd512.enable()
  edit difference = @differences[frame % @differences.size]
  packer.pack(games, edit @packed)
  for index in 0..row_count {
    save_row(edit difference[index], edit @newest[index], @packed[index], playing)
  }
}

inline fn save_row(edit difference: Row, edit newest: Row, packed: Row, playing: Row) {
  var row = rows.zeros
  for lane in 0..lane_count {
    row[lane] = (difference[lane] & ~playing[lane]) | (newest[lane] ^ packed[lane])
  }

  difference = row
  newest = packed
}

// Undoes the frames from `first` up to `end` that are at most `reach` ticks old in each lane. The
// last of them has to be the last one that was saved.
pub simd fn History.rewind(edit self, first: Size, end: Size, tick: Size, reach: Row) {
  simd512.enable()

  // Half of the rows fit in registers.
  for half in 0..2 {
    var undone = [rows.zeros; row_count / 2]
    var slot = first % @differences.size
    for frame in first..end {
      undoing = at_least(reach, u8(tick - frame))
      difference = @differences[slot]
      for at in 0..row_count / 2 {
        for lane in 0..lane_count {
          undone[at][lane] ^= difference[16 * half + at][lane] & undoing[lane]
        }
      }

      slot = if slot + 1 == @differences.size { 0 } else { slot + 1 }
    }

    for at in 0..row_count / 2 {
      for lane in 0..lane_count { @newest[16 * half + at][lane] ^= undone[at][lane] }
    }
  }
}
