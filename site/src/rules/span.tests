test "an overshoot is measured from the nearer end, and is nothing at an end" {
  expect [-12, -11, -10, 0, 20, 21, 25].map(time => Span(-10, 20).overshoot(time))
    == [-2, -1, 0, 0, 0, 1, 5]
}
