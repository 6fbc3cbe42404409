test "rows become columns, and the rest of a row is left alone" {
  var target = [[u8(9); 3]; 3]
  transpose([[u8(1), 2, 3, 4], [u8(5), 6, 7, 8]], edit target)
  expect target == [[1, 5, 9], [2, 6, 9], [3, 7, 9]]
}

// Tries every number of rows and columns that fits, so that tiles meet the edges in every way.
fn expect_every_shape<a, b>() {
  var numbered = List.filled(b, [0; a])
  for row in 0..b {
    for column in 0..a { numbered[row][column] = 100 * row + column }
  }

  for rows in 0..=b {
    for columns in 0..=a {
      var target = List.filled(columns, [-1; b])
      transpose(numbered[..rows], edit target)
      for column, line in target {
        expect line[..]
          == List.filled_by(b, row => if row < rows { 100 * row + column } else { -1 })
      }
    }
  }
}

test "every shape is transposed, with each size of tile" {
  expect_every_shape<1, 3>()
  expect_every_shape<3, 7>()
  expect_every_shape<7, 13>()
  expect_every_shape<25, 15>()
  expect_every_shape<35, 33>()
}
