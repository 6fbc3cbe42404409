// Makes the lists that the other modules then overwrite.

import parallel

// Fewer items than this stay in one core's cache, and aren't worth sharing among cores.
pub const large_items = 1 << 18

// Does what `List.filled` does, but with wider vectors, or on every core if the list is large.
// A list of zeros is faster from `List.filled`.
pub fn filled<T: Plain>(count: Size, value: T) -> List<T> {
  claim result.size == count

  if count < large_items {
    filled_here(count, value)
  } else {
    parallel.filled_by(count, _ => value)
  }
}

simd fn filled_here<T: Plain>(count: Size, value: T) -> List<T> {
  claim result.size == count

  List.filled(count, value)
}
