fn confirmed(possible: Span) -> Review { Review { possible, is_contradicted: false } }

fn contradicted(possible: Span) -> Review { Review { possible, is_contradicted: true } }

test "a look back that overlaps or touches the first range narrows it" {
  expect review_of(Span(-900, 900), Span(-300, -100)) == confirmed(Span(-300, -100))
  expect review_of(Span(-300, 100), Span(-900, 900)) == confirmed(Span(-300, 100))
  expect review_of(Span(-300, 100), Span(50, 900)) == confirmed(Span(50, 100))
  expect review_of(Span(-300, 100), Span(100, 900)) == confirmed(Span(100, 100))
  expect review_of(Span(-300, 100), Span(-900, -300)) == confirmed(Span(-300, -300))
}

test "a look back that misses the first range is believed alone" {
  expect review_of(Span(100, 300), Span(-200, 99)) == contradicted(Span(-200, 99))
  expect review_of(Span(-300, 1), Span(2, 900)) == contradicted(Span(2, 900))
  expect review_of(Span(-300, -100), Span(-99, -50)) == contradicted(Span(-99, -50))
  expect review_of(Span(-300, -100), Span(0, 900)) == contradicted(Span(0, 900))
}

test "a filing that was on time is stretched over a late look back" {
  expect review_of(Span(-300, 0), Span(1, 900)) == contradicted(Span(-300, 900))
}
