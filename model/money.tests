test "a figure may be any signed 64 bits, and no more" {
  expect to_figure(Int.max_value()) == Int.max_value()
  expect to_figure(Int.min_value()) == Int.min_value()
  expect to_figure(i128(Int.max_value()) + 1) fails :too_much_money
  expect to_figure(i128(Int.min_value()) - 1) fails :too_much_money
}
