// Transposes rows of items, a square tile at a time, in vector registers.

// Sets `target[column][row]` to `source[row][column]`, for each row of source and each row of
// target. Whatever is past those in target's rows is left alone.
pub fn transpose<T: Plain, a, b>(source: [[T; a]], edit target: [[T; b]]) {
  require source.size <= b, target.size <= a
  claim is_transposed(source, target)

  // A tile of 16 bytes a side fills AVX2's 16 registers, so a larger one would spill.
  if min(a, b) >= 16 {
    transpose_by_tiles<T, a, b, 16>(source, edit target)
  } else if min(a, b) >= 8 {
    transpose_by_tiles<T, a, b, 8>(source, edit target)
  } else if min(a, b) >= 4 {
    transpose_by_tiles<T, a, b, 4>(source, edit target)
  } else if min(a, b) >= 2 {
    transpose_by_tiles<T, a, b, 2>(source, edit target)
  } else {
    transpose_by_items(source, edit target)
  }
}

simd fn transpose_by_tiles<T: Plain, a, b, side>(source: [[T; a]], edit target: [[T; b]]) {
  require source.size <= b, target.size <= a
  claim is_transposed(source, target)

  if min(source.size, target.size) < side { return transpose_by_items(source, edit target) }

  // A tile that would cross an edge is moved back, and writes some items a second time.
  for next_column in 0..target.size by side {
    invariant is_transposed(source, target[..next_column])

    column = min(next_column, target.size - side)
    for next_row in 0..source.size by side {
      invariant is_transposed(source, target[..next_column])
      invariant every c in column..column + side {
        every r in 0..next_row { identical(target[c][r], source[r][c]) }
      }

      row = min(next_row, source.size - side)
      transpose_tile<T, a, b, side>(
        source[row..row + side],
        column,
        edit target[column..column + side],
        row,
      )
    }
  }
}

// The compiler turns the middle loop into shuffles, so long as the loads and stores are apart from
// it.
inline fn transpose_tile<T: Plain, a, b, side>(
  source: [[T; a]],
  column: Size,
  edit target: [[T; b]],
  row: Size,
) {
  require side > 0, source.size == side, target.size == side, column + side <= a, row + side <= b
  claim every i in 0..side {
    every k in 0..b {
      identical(
        target[i][k],
        if row <= k < row + side { source[k - row][column + i] } else { (old target)[i][k] },
      )
    }
  }

  var tile = [[source[0][column]; side]; side], flipped = [[source[0][column]; side]; side]
  for i in 0..side {
    for k in 0..side { tile[i][k] = source[i][column + k] }
  }

  for i in 0..side {
    for k in 0..side { flipped[i][k] = tile[k][i] }
  }

  for i in 0..side {
    for k in 0..side { target[i][row + k] = flipped[i][k] }
  }
}

fn transpose_by_items<T: Plain, a, b>(source: [[T; a]], edit target: [[T; b]]) {
  require source.size <= b, target.size <= a
  claim is_transposed(source, target)

  for row in 0..source.size {
    for column in 0..target.size { target[column][row] = source[row][column] }
  }
}

spec fn is_transposed<T: Exact, a, b>(source: [[T; a]], target: [[T; b]]) -> Bool {
  every column in 0..target.size {
    every row in 0..source.size { identical(target[column][row], source[row][column]) }
  }
}
