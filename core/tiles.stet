// Transposes items between batches and rows, a tile at a time, in vector registers. There's a row
// for each lane, and they're `stride` apart in one slice.

// A call is fastest for a multiple of this many batches.
pub const tile_steps = 16

pub type Stride = Int where 0 <= it < 1 << 16

// Sets `batches[step][lane]` to `rows[lane * stride + step]`.
pub simd fn to_batches<T: Plain, n>(rows: [T], stride: Stride, edit batches: [[T; n]]) {
  require n > 0, (n - 1) * stride + batches.size <= rows.size
  claim never panics
  claim are_transposed(batches, n, rows, stride)

  if batches.size < tile_steps { return to_batches_by_items(rows, stride, edit batches) }

  // A tile that would cross the edge is moved back, and writes some items a second time.
  for next_step in 0..batches.size by tile_steps {
    step = min(next_step, batches.size - tile_steps)
    tile_to_batches(rows[step..], stride, edit batches[step..][..tile_steps])
  }
}

fn to_batches_by_items<T: Plain, n>(rows: [T], stride: Stride, edit batches: [[T; n]]) {
  require n > 0, (n - 1) * stride + batches.size <= rows.size
  claim are_transposed(batches, n, rows, stride)

  for step in 0..batches.size {
    var batch = batches[step]
    for lane in 0..n { batch[lane] = rows[lane * stride + step] }
    batches[step] = batch
  }
}

// The compiler turns the middle loop into shuffles, so long as the loads and stores are apart from
// it. A tile spans every lane, since storing parts of batches is many times slower.
inline fn tile_to_batches<T: Plain, n>(rows: [T], stride: Stride, edit batches: [[T; n]]) {
  require n > 0, batches.size == tile_steps, (n - 1) * stride + tile_steps <= rows.size
  claim are_transposed(batches, n, rows, stride)

  var tile = [[rows[0]; tile_steps]; n], flipped = [[rows[0]; n]; tile_steps]
  for i in 0..n {
    for k in 0..tile_steps { tile[i][k] = rows[i * stride + k] }
  }

  for i in 0..tile_steps {
    for k in 0..n { flipped[i][k] = tile[k][i] }
  }

  for i in 0..tile_steps {
    for k in 0..n { batches[i][k] = flipped[i][k] }
  }
}

// Sets `rows[lane * stride + step]` to `batches[step][lane]`, for at least the first `lanes`.
pub simd fn to_rows<T: Plain, n>(batches: [[T; n]], lanes: Size, edit rows: [T], stride: Stride) {
  require n > 0, lanes <= n, batches.size <= stride, (n - 1) * stride + batches.size <= rows.size
  claim never panics
  claim are_transposed(batches, lanes, rows, stride)
  claim are_same_from(rows, old rows, stride, n, batches.size)

  if batches.size < tile_steps {
    for lane in 0..lanes {
      for step in 0..batches.size { rows[lane * stride + step] = batches[step][lane] }
    }

    return
  }

  for next_step in 0..batches.size by tile_steps {
    invariant are_transposed(batches[..next_step], lanes, rows, stride)

    step = min(next_step, batches.size - tile_steps)
    for next_lane in 0..lanes by min(n, 16) {
      invariant are_transposed(batches[..step], lanes, rows, stride)
      invariant are_transposed(batches[..step + tile_steps], next_lane, rows, stride)

      lane = min(next_lane, n - min(n, 16))
      tile_to_rows<T, n, min(n, 16)>(
        batches[step..step + tile_steps],
        lane,
        edit rows[lane * stride + step..],
        stride,
      )
    }
  }
}

inline fn tile_to_rows<T: Plain, n, width>(
  batches: [[T; n]],
  lane: Size,
  edit rows: [T],
  stride: Stride,
) {
  require width > 0, batches.size == tile_steps, lane + width <= n
  require tile_steps <= stride, (width - 1) * stride + tile_steps <= rows.size
  claim every cell in 0..rows.size {
    (row, step) = (cell / stride, cell % stride)
    identical(
      rows[cell],
      if row < width and step < tile_steps { batches[step][lane + row] } else { (old rows)[cell] },
    )
  }

  var tile = [[rows[0]; width]; tile_steps], flipped = [[rows[0]; tile_steps]; width]
  for i in 0..tile_steps {
    for k in 0..width { tile[i][k] = batches[i][lane + k] }
  }

  for i in 0..width {
    for k in 0..tile_steps { flipped[i][k] = tile[k][i] }
  }

  spec before = rows
  for i in 0..width {
    invariant every cell in 0..rows.size {
      (row, step) = (cell / stride, cell % stride)
      identical(
        rows[cell],
        if row < i and step < tile_steps { flipped[row][step] } else { before[cell] },
      )
    }

    edit row = rows[i * stride..][..tile_steps]
    for k in 0..tile_steps { row[k] = flipped[i][k] }
  }
}

pub spec fn are_transposed<T: Exact, n>(
  batches: [[T; n]],
  lanes: Size,
  rows: [T],
  stride: Stride,
) -> Bool {
  every step in 0..batches.size {
    every lane in 0..lanes {
      lane * stride + step < rows.size
        and identical(batches[step][lane], rows[lane * stride + step])
    }
  }
}

// Each row has the same items as before, from this step on.
pub spec fn are_same_from<T: Exact>(
  rows: [T],
  before: [T],
  stride: Stride,
  lanes: Size,
  first: Size,
) -> Bool {
  rows.size == before.size and every lane in 0..lanes {
    every step in first..stride {
      cell = lane * stride + step
      cell >= rows.size or identical(rows[cell], before[cell])
    }
  }
}
