// The saved frames. Only the newest snapshot is kept whole. Each older one is stored as its XOR
// with the next, so a rewind is a series of XORs.
import ./layout { Snapshot }
import ./state { Words, word_count }

// How many frames can be undone. Older ones are overwritten.
pub const capacity = 256

pub type History {
  pub readonly newest: Snapshot,
  pub readonly frame: Size = 0,  // The frame that `newest` belongs to.
  pub readonly depth: Size = 0,  // How many frames before it can still be had.
  differences: [Words; capacity] = [[0; word_count]; capacity],
  pub readonly whole: ProofOnly<List<Snapshot>>,  // Every frame's snapshot, for claims to refer to.
} where depth <= frame, depth <= capacity
  claim @whole.size == @frame + 1 and @newest == @whole[@frame]
  claim every frame in @frame - @depth..@frame {
    is_difference(@differences[frame % capacity], @whole[frame + 1], @whole[frame])
  }

spec fn is_difference(difference: Words, later: Snapshot, earlier: Snapshot) -> Bool {
  xor(later.words, difference) == earlier.words
}

// Starts with the snapshot of frame 0.
pub fn History.new(first: Snapshot) -> History {
  claim result.whole == [first]

  History { newest: first, whole: proof_only([first]) }
}

// Saves the next frame.
pub inline fn History.push(edit self, snapshot: Snapshot) {
  require @frame < 1 << 48
  claim never panics
  claim @whole == old @whole + [snapshot]
  claim @depth == min(old @depth + 1, capacity)

  @differences[@frame % capacity] = xor(@newest.words, snapshot.words)
  @newest = snapshot
  @whole = proof_only(@whole + [snapshot])
  @frame += 1
  @depth = min(@depth + 1, capacity)
}

// Makes an earlier frame the newest, and forgets those after it.
pub fn History.rewind(edit self, to: Size) {
  require @frame - @depth <= to <= @frame
  claim @whole == (old @whole)[..to + 1]
  claim @frame - @depth == old (@frame - @depth)

  var words = @newest.words
  for frame in reverse to..@frame {
    invariant words == @whole[frame].words

    words = xor(words, @differences[frame % capacity])
  }

  @whole = proof_only(@whole[..to + 1])
  @newest = Snapshot { words }
  @depth -= @frame - to
  @frame = to
}

inline fn xor(a: Words, b: Words) -> Words { [a[0] ^ b[0], a[1] ^ b[1], a[2] ^ b[2], a[3] ^ b[3]] }
