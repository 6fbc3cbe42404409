// Makes the sequences that the programs in bench/ and checks/ work on.

// Cuts `count` sequences from the items, end to end. It asks for each length in turn, so a program
// that measures its memory needs no list of them.
pub fn cut<T: Plain>(items: [T], count: Size, length_of: fn(Int) -> Int) -> List<[T]> {
  var sequences = List<[T]>(), at = 0
  sequences.reserve_exact(count)
  for index in 0..count {
    length = length_of(index)
    sequences.push(items[at..at + length])
    at += length
  }

  sequences
}

pub fn cut_to_lengths<T: Plain>(items: [T], lengths: [Int]) -> List<[T]> {
  cut(items, lengths.size, index => lengths[index])
}
