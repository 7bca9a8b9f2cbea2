// Ways to fill the lanes, which this folder's tests share.
import random { Rng }
import ../state { Words }
import ./rows { Rows, byte_of, lane_count, row_count }

pub fn rows_of(words: [Words]) -> Rows {
  var made = [rows.zeros; row_count]
  for index in 0..row_count {
    for lane in 0..lane_count { made[index][lane] = byte_of(words[lane], index) }
  }

  made
}

pub fn any_words(edit rng: Rng) -> Words { [rng.next(), rng.next(), rng.next(), rng.next()] }

pub fn any_mask(edit rng: Rng) -> rows.Row {
  var mask = rows.zeros
  for edit byte in mask {
    byte = if rng.chance(0.5) { 255 } else { 0 }
  }

  mask
}
