import ../rules/span { Span }

test "a band goes out along the latest times, and back along the earliest" {
  samples = [
    Sample { at: -240_000, error: 0, possible: Span(-200, 400), is_synchronized: true },
    Sample { at: -110_000, error: 0, possible: Span(-600, 1000), is_synchronized: true },
  ]
  expect band(samples, Scale { from: 1000, to: -1000 }) == "0.0,30.0 50.0,0.0 50.0,80.0 0.0,60.0"
}
