test "a list is filled, whether it's small or large" {
  count = each(0, 17, large_items)
  expect filled(count, u8(7)) == List.filled(count, u8(7))
}
