test "a reason quotes the ends of the range that decided it" {
  expect reason(Span(-900, -20)).ends_with("it had 0.020 s to spare.")
  expect reason(Span(-30, 450)).ends_with("from 0.030 s early to 0.450 s late.")
  expect reason(Span(1, 450)).ends_with("missed midnight by 0.001 s.")
}
