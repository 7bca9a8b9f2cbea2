// Returns an array whose item at each index is `item(index)`.
pub inline fn filled_by<T: Plain, n>(item: fn(Int) -> T) -> [T; n] {
  var made = [item(0); n]
  for at in 1..n { made[at] = item(at) }
  made
}
