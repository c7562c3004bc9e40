// The other four replies make 0 to 100 the outlined range, and 40 to 60 the best one.
fn standing_for(reply: Span) -> Standing {
  replies = [reply, Span(0, 100), Span(0, 100), Span(0, 100), Span(40, 60)]
  var station = Station(:civil, 50)
  station.last_poll = Poll { at: 50, asked: 5, replies: replies.map(range => some(range)) }
  station.server.hear(replies, 5)
  station.outlined = station.server.clock.possible()
  station.standing_of(:gps, Condition {})
}

test "a reply that touches an end of the outlined range isn't rejected" {
  expect standing_for(Span(100, 200)) == :unconfirmed
  expect standing_for(Span(101, 200)) == :rejected
  expect standing_for(Span(-100, -1)) == :rejected

  // This one ties with the best range, and wins by being earlier.
  expect standing_for(Span(-100, 0)) == :agrees
}
