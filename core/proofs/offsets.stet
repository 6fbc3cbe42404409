part of separating

pub proof fn offsets_add_up(sorted: Sorted, from: Int, to: Int) {
  require 0 <= from <= to <= sorted.lengths.size
  decreases to - from
  claim offset_of(sorted, to) == offset_of(sorted, from) + sorted.lengths[from..to].sum()
  claim offset_of(sorted, from) <= offset_of(sorted, to)

  if from < to { offsets_add_up(sorted, from, to - 1) }
}
