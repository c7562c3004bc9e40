test "three overlapping replies agree where they all meet" {
  expect find_agreement([Span(8, 12), Span(11, 13), Span(10, 12)], 3)
    == Agreement { best: Span(11, 12), votes: 3, possible: Span(10, 12) }
}

test "a reply far from the others is outvoted" {
  expect find_agreement([Span(8, 12), Span(11, 13), Span(14, 15)], 3)
    == Agreement { best: Span(11, 12), votes: 2, possible: Span(11, 12) }
}

test "a small lie pulls the best range off the truth, but not the possible range" {
  expect find_agreement([Span(-10, 10), Span(-10, 10), Span(8, 28)], 3)
    == Agreement { best: Span(8, 10), votes: 3, possible: Span(-10, 10) }
}

test "a silent source rules out no time" {
  expect find_agreement([Span(-10, 10), Span(-10, 10), Span(8, 28)], 5)
    == Agreement { best: Span(8, 10), votes: 3, possible: Span(-10, 28) }
}

test "in a tie the earlier range is best, and both stay possible" {
  expect find_agreement([Span(20, 25), Span(0, 30), Span(2, 5)], 3)
    == Agreement { best: Span(2, 5), votes: 2, possible: Span(2, 25) }
}

test "ranges that only touch agree" {
  expect find_agreement([Span(0, 5), Span(5, 9)], 2)?.best == Span(5, 5)
}

test "half isn't a majority, and silent sources count against one" {
  expect find_agreement([Span(0, 5), Span(0, 5), Span(7, 9), Span(7, 9)], 4) is none
  expect find_agreement([Span(0, 5), Span(0, 5)], 5) is none
  expect find_agreement([], each(0, 5)) is none
}

type Small = Int where 0 <= it <= 12

test "the sweep matches counting the votes at every time" (
  pairs: List<(Small, Small)>,
  silent: Small,
) {
  replies = pairs.map(((a, b)) => Span(min(a, b), max(a, b)))
  asked = replies.size + silent / 4
  votes = List.filled_by(13, time => pairs.count(((a, b)) => a <= time <= b or b <= time <= a))
  found = find_agreement(replies, asked)
  expect (found is not none) == votes.any(count => 2 * count > asked)

  if found is some(agreement) {
    against = votes.map(count => replies.size - count)
    expect agreement.possible.earliest == against.find_where(count => 2 * count <= asked)
    expect agreement.possible.latest == against.find_last_where(count => 2 * count <= asked)
    expect agreement.votes == votes.max()
    expect agreement.best.earliest == votes.find_where(count => count == agreement.votes)
    voters = replies.filter(reply => reply.has(agreement.best.earliest))
    expect agreement.best.latest == voters.map(reply => reply.latest).min()
  }
}
