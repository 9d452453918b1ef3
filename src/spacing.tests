test "an item pushes an idle neighbor aside to get where it's pulled" {
  // Items 0, 1 and 2 fill the width. In another row, 3 wants to be under 2, and 4 is in its way.
  spacing = Spacing([20, 20, 40, 10, 10], [(0, 1), (1, 2), (3, 4)])
  xs = spacing.balanced([[], [], [], [2], []])
  expect spacing.width == 160 and xs[..3] == [20, 60, 120]
  expect (xs[3] - 120).abs() <= 2 and xs[4] >= xs[3] + 20
}
