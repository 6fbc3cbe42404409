// Copies the pieces of a group between their sequences and their lanes' rows. They all have the
// same size, so a group chooses one width of vector, and then its loop has no branch to mispredict.

import hint
import cpu/simd512
import ./placing { Group, Spot, lane_of, step_of }
import ./tiles { Stride }

// `rows` begins at the group's origin.
pub inline fn to_rows<T: Plain>(
  sequences: [[T]],
  group: Group,
  members: [Size],
  spots: [Spot],
  edit rows: [T],
  stride: Stride,
) {
  (offset, size) = (group.offset, group.size)
  match size {
    1 => to_rows_by<T, 1>(sequences, offset, size, members, spots, edit rows, stride)
    2..=3 => to_rows_by<T, 2>(sequences, offset, size, members, spots, edit rows, stride)
    4..=7 => to_rows_by<T, 4>(sequences, offset, size, members, spots, edit rows, stride)
    8..=16 => to_rows_by<T, 8>(sequences, offset, size, members, spots, edit rows, stride)
    17..=32 => to_rows_by<T, 16>(sequences, offset, size, members, spots, edit rows, stride)
    else => to_rows_by<T, 32>(sequences, offset, size, members, spots, edit rows, stride)
  }
}

simd fn to_rows_by<T: Plain, width>(
  sequences: [[T]],
  offset: Size,
  size: Size,
  members: [Size],
  spots: [Spot],
  edit rows: [T],
  stride: Stride,
) {
  require 0 < width <= size, members.size == spots.size

  hint.no_inline()
  simd512.enable()
  for i, spot in spots {
    at = lane_of(spot) * stride + step_of(spot)
    copy_by<T, width, 32>(
      sequences[members[i]][offset..offset + size],
      edit rows[at..at + size],
      size,
    )
  }
}

// Sequence i goes to `items[offsets[i]..]`.
pub inline fn from_rows<T: Plain>(
  rows: [T],
  stride: Stride,
  group: Group,
  members: [Size],
  spots: [Spot],
  offsets: [Size],
  edit items: [T],
) {
  size = group.size
  edit pieces = items[group.offset..]
  match size {
    1 => from_rows_by<T, 1>(rows, stride, size, members, spots, offsets, edit pieces)
    2..=3 => from_rows_by<T, 2>(rows, stride, size, members, spots, offsets, edit pieces)
    4..=7 => from_rows_by<T, 4>(rows, stride, size, members, spots, offsets, edit pieces)
    8..=16 => from_rows_by<T, 8>(rows, stride, size, members, spots, offsets, edit pieces)
    else => from_rows_by<T, 16>(rows, stride, size, members, spots, offsets, edit pieces)
  }
}

simd fn from_rows_by<T: Plain, width>(
  rows: [T],
  stride: Stride,
  size: Size,
  members: [Size],
  spots: [Spot],
  offsets: [Size],
  edit items: [T],
) {
  require 0 < width <= size, members.size == spots.size

  hint.no_inline()
  simd512.enable()
  for i, spot in spots {
    (at, to) = (lane_of(spot) * stride + step_of(spot), offsets[members[i]])
    copy_by<T, width, 16>(rows[at..at + size], edit items[to..to + size], size)
  }
}

// Does what `copy_from` does, `width` items at a time. The last copy may overlap the one before it.
inline fn copy_by<T: Plain, width, widest>(source: [T], edit target: [T], size: Size) {
  require 0 < width <= size, source.size == size, target.size == size

  copy_at<T, width>(source, edit target, 0)
  if width == widest {
    var at = width
    while at < size - width {
      copy_at<T, width>(source, edit target, at)
      at += width
    }
  }

  copy_at<T, width>(source, edit target, size - width)
}

inline fn copy_at<T: Plain, width>(source: [T], edit target: [T], at: Size) {
  require at + width <= source.size, source.size == target.size

  target[at..][..width].copy_from(source[at..][..width])
}
