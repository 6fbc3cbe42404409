test "batches become rows, and the rest of a row is left alone" {
  var rows = [u8(9); 9]
  to_rows([[u8(1), 2, 3], [u8(5), 6, 7]], 3, edit rows, 3)
  expect rows == [1, 5, 9, 2, 6, 9, 3, 7, 9]
}

// Tries every number of steps and lanes, so that tiles meet the edges in every way.
fn expect_every_shape<n>() {
  stride = 2 * tile_steps + 3
  for steps in 0..=stride {
    var numbered = List.filled(steps, [0; n]), expected = List.filled(n * stride, -1)
    for step in 0..steps {
      for lane in 0..n {
        numbered[step][lane] = 100 * step + lane
        expected[lane * stride + step] = 100 * step + lane
      }
    }

    var batches = List.filled(steps, [-1; n])
    to_batches(expected, stride, edit batches)
    expect batches == numbered

    for lanes in 0..=n {
      var rows = List.filled(n * stride, -1)
      to_rows(numbered, lanes, edit rows, stride)
      expect rows[..lanes * stride] == expected[..lanes * stride]
    }
  }
}

test "every shape is transposed both ways, with each size of tile" {
  expect_every_shape<1>()
  expect_every_shape<3>()
  expect_every_shape<7>()
  expect_every_shape<13>()
  expect_every_shape<16>()
  expect_every_shape<25>()
  expect_every_shape<35>()
}
