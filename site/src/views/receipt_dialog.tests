import ../rules/span { Span }

fn reason_for(possible: Span) -> Text {
  reason(Filing { number: 1, stamp: 0, possible, was_synchronized: true, count: 0, arrived: 0 })
}

test "a reason quotes the ends of the range that decided it" {
  expect reason_for(Span(-900, -20)).ends_with("it had 0.020 s to spare.")
  expect reason_for(Span(-30, 450)).ends_with("from 0.030 s early to 0.450 s late.")
  expect reason_for(Span(1, 450)).ends_with("missed midnight by 0.001 s.")
}
