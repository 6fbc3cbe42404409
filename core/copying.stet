// Copies short pieces with no call, and no branch that depends on one piece. The caller chooses a
// width once, for many pieces of the same size.

// Does what `copy_from` does, `width` items at a time. The last copy may overlap the one before it.
pub inline fn copy_by<T: Plain, width, widest>(source: [T], edit target: [T], size: Size) {
  require 0 < width <= size, source.size == size, target.size == size
  require width == widest or size <= 2 * width
  claim every i in 0..size { identical(target[i], source[i]) }

  copy_at<T, width>(source, edit target, 0)
  if width == widest {
    var at = width
    while at < size - width {
      copy_at<T, width>(source, edit target, at)
      at += width
    }
  }

  copy_at<T, width>(source, edit target, size - width)
}

inline fn copy_at<T: Plain, width>(source: [T], edit target: [T], at: Size) {
  require at + width <= source.size, source.size == target.size
  claim every i in 0..target.size {
    identical(target[i], if at <= i < at + width { source[i] } else { (old target)[i] })
  }

  target[at..][..width].copy_from(source[at..][..width])
}

pub inline fn prefetch_range<T: Plain>(items: [T], first: Size, size: u16, gap: Size) {
  require gap > 0

  var at: Int = first
  while at < first + size {
    items.prefetch(at)
    at += gap
  }

  items.prefetch(first + size - 1)
}
