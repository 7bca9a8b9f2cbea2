// Every lane's saved frames, kept as ../history.stet keeps them: the newest snapshot whole, and
// each older one as its XOR with the next. Lanes rewind by different amounts, so calls take a mask.
import cpu/simd512
import ./layout { Packer }
import ./rows { Lane, Row, RowIndex, Rows, at_least, row_count, state_in }

pub type History {
  pub readonly newest: Box<Rows>,
  differences: List<Rows>,  // A ring, with frame f's XOR with the next at f modulo its size.
  previous: Box<Rows>,      // A save swaps this with `newest`, so that no snapshot is copied.
} where differences.size > 0

pub spec fn History.capacity(self) -> Int { @differences.size }

pub spec fn History.has_same_past(self, other: History) -> Bool {
  @differences == other.differences
}

// One byte of one lane's XOR of a frame with the next.
pub spec fn History.byte(self, frame: Int, index: RowIndex, lane: Lane) -> u8 {
  if frame < 0 { 0 } else { @differences[frame % @differences.size][index][lane] }
}

// The XOR of those bytes for the frames from `first` up to `end`.
pub spec fn History.bytes_between(self, first: Int, end: Int, index: RowIndex, lane: Lane) -> u8 {
  decreases max(end - first, 0)

  if end <= first {
    0
  } else {
    @bytes_between(first, end - 1, index, lane) ^ @byte(end - 1, index, lane)
  }
}

// Starts with the snapshots of frame 0. The last `capacity` frames can be undone.
pub fn History.new(packer: Packer, games: Rows, capacity: Size) -> History {
  require capacity > 0
  claim result.capacity() == capacity
  claim every lane: Lane {
    state_in(result.newest, lane) == packer.layout.packed(state_in(games, lane))
  }

  History {
    newest: Box.of(packer.snapshots(games)),
    previous: Box.of([rows.zeros; row_count]),
    differences: List.filled(capacity, [rows.zeros; row_count]),
  }
}

pub inline fn History.difference(self, frame: Size) -> read Rows {
  @differences[frame % @differences.size]
}

// Saves the games in the lanes that `playing` picks, which have just played this frame. Each other
// lane's game has to be the one that's in its newest snapshot.
pub simd fn History.push(edit self, packer: Packer, games: Rows, frame: Size, playing: Row) {
  proved require rows.is_mask(playing)
  claim @capacity() == (old self).capacity()
  claim every lane: Lane {
    state_in(@newest, lane) == packer.layout.packed(state_in(games, lane))
  }

  claim every lane: Lane, index: RowIndex {
    @byte(frame, index, lane) == rows.blend(
      playing[lane],
      (old @newest)[index][lane] ^ @newest[index][lane],
      (old self).byte(frame, index, lane),
    )
  }

  claim every other in max(frame + 1 - @capacity(), 0)..frame + @capacity() {
    other == frame or every lane: Lane, index: RowIndex {
      @byte(other, index, lane) == (old self).byte(other, index, lane)
    }
  }

  simd512.enable()
  swap(edit @newest, edit @previous)
  packer.pack_next(
    games,
    @previous,
    playing,
    edit @newest,
    edit @differences[frame % @differences.size],
  )
}

// Half of the rows fit in registers.
const half_count = row_count / 2

type Half = [Row; half_count]

// Undoes the frames from `first` up to `end` that are at most `reach` ticks old in each lane. The
// last of them has to be the last one that was saved.
pub simd fn History.rewind(edit self, first: Size, end: Size, tick: Size, reach: Row) {
  require end <= tick, tick - first <= 255
  claim self == History { ..old self, newest: @newest }
  claim every lane: Lane, index: RowIndex {
    @newest[index][lane]
      == (old @newest)[index][lane]
        ^ (old self).bytes_between(max(first, tick - reach[lane]), end, index, lane)
  }

  simd512.enable()
  for half in 0..2 {
    invariant every lane: Lane, index: RowIndex {
      @newest[index][lane]
        == if index < half_count * half {
          (old @newest)[index][lane]
            ^ (old self).bytes_between(max(first, tick - reach[lane]), end, index, lane)
        } else {
          (old @newest)[index][lane]
        }
    }

    var undone: Half = [rows.zeros; half_count], slot = first % @differences.size
    for frame in first..end {
      invariant slot == frame % @differences.size
      invariant every at in 0..half_count {
        every lane: Lane {
          undone[at][lane] == (old self).bytes_between(
            max(first, tick - reach[lane]),
            frame,
            half_count * half + at,
            lane,
          )
        }
      }

      add_half(edit undone, @differences[slot], half, at_least(reach, u8(tick - frame)))
      slot = if slot + 1 == @differences.size { 0 } else { slot + 1 }
    }

    undo_half(edit @newest, undone, half)
  }
}

inline fn add_half(edit undone: Half, difference: Rows, half: Int, undoing: Row) {
  require 0 <= half < 2
  claim every at in 0..half_count {
    every lane: Lane {
      undone[at][lane]
        == (old undone)[at][lane] ^ (difference[half_count * half + at][lane] & undoing[lane])
    }
  }

  for at in 0..half_count {
    rows.xor_row(edit undone[at], difference[half_count * half + at], undoing)
  }
}

inline fn undo_half(edit newest: Rows, undone: Half, half: Int) {
  require 0 <= half < 2
  claim every lane: Lane, index: RowIndex {
    newest[index][lane]
      == if index / half_count == half {
        (old newest)[index][lane] ^ undone[index % half_count][lane]
      } else {
        (old newest)[index][lane]
      }
  }

  for at in 0..half_count {
    invariant every lane: Lane, index: RowIndex {
      newest[index][lane]
        == if index / half_count == half and index % half_count < at {
          (old newest)[index][lane] ^ undone[index % half_count][lane]
        } else {
          (old newest)[index][lane]
        }
    }

    rows.xor_row(edit newest[half_count * half + at], undone[at], rows.every_lane)
  }
}
