test "a leaf is saved for a large gain, unless its side isn't winning near the end" {
  expect is_enough(0, 5, 60) and not is_enough(0, 4, 60)
  expect is_enough(0, 1, 20) and not is_enough(0, 1, 21)
  expect not is_enough(1, 2, 20) and not is_enough(-3, -3, 20)
}
