test "a crystal that gains 3 ms a second is 180 ms ahead after a minute" {
  var server = Server(0, 0, 3)
  server.run_for(60_000)
  expect server.error() == 180
}

test "a filing that's stamped after midnight by a fast clock can still be surely on time" {
  var server = Server(-500, 900, 0)
  server.hear([Span(-600, -400)], 1)
  server.stamp_filing(1)
  expect (server.filings[0].stamp, server.filings[0].first_verdict()) == (400, :on_time)
}

test "a lying majority misleads a server into calling a timely filing late" {
  var server = Server(-500, 0, 0)
  server.hear([Span(-600, -400), Span(300, 500), Span(300, 500)], 3)
  server.stamp_filing(1)
  expect server.is_misled and server.filings[0].first_verdict() == :late
}

test "being told that it's an hour earlier doesn't turn the stamps back" {
  var server = Server(0, 0, 0)
  server.stamp_filing(1)
  server.hear([Span(-3_600_000, -3_600_000)], 1)
  server.run_for(100)
  server.stamp_filing(2)
  expect server.filings.map(filing => filing.stamp) == [0, 95]
}

test "setting a clock back doesn't turn the stamps back, and a later setting goes all the way" {
  var server = Server(0, 900, 0)
  server.stamp_filing(1)
  server.run_for(500)
  server.hear([Span(400, 600)], 1)
  server.set_clock()
  server.stamp_filing(2)
  server.run_for(400)
  server.hear([Span(800, 1000)], 1)
  expect server.error() == 380
  server.set_clock()
  server.stamp_filing(3)
  expect server.error() == 0 and server.filings.map(filing => filing.stamp) == [900, 900, 900]
}

test "a misled server stays so until it hears the truth, and is sure once a majority tells it" {
  var server = Server(-500, 0, 0)
  server.hear([Span(300, 500)], 1)
  server.stamp_filing(1)
  server.hear([], 2)
  server.stamp_filing(2)
  server.hear([Span(200, 400)], 2)
  server.stamp_filing(3)
  server.hear([Span(-600, -400)], 2)
  server.stamp_filing(4)
  server.hear([Span(-600, -400)], 1)
  server.stamp_filing(5)
  expect server.filings.map(filing => (filing.was_misled, filing.first_verdict()))
    == [(true, :late), (true, :late), (true, :late), (false, :uncertain), (false, :on_time)]
}

fn reviewed_ranges(server: Server) -> List<Span> {
  server.review_record.notes.map(note => note.review.possible)
}

test "a review waits for a majority, and covers only the filings so far" {
  var server = Server(-500, 0, 0)
  server.stamp_filing(1)
  server.run_for(10_000)
  server.review()
  expect reviewed_ranges(server).is_empty()
  server.hear([Span(9400, 9600)], 1)
  server.review()
  server.stamp_filing(2)
  expect reviewed_ranges(server) == [Span(-650, -350)]
  expect server.filings[0].first_range == Span(-1500, 500)
  server.hear([], 1)
  server.review()
  expect reviewed_ranges(server) == [Span(-650, -350)]
}

test "a misled server reviews wrongly, and its next review starts afresh" {
  var server = Server(-500, 0, 0)
  server.stamp_filing(1)
  server.hear([Span(300, 400)], 1)
  server.review()
  expect reviewed_ranges(server) == [Span(300, 400)] and server.review_record.was_misled
  server.hear([Span(-600, -400)], 1)
  server.review()
  expect server.review_record.notes.map(note => note.review)
    == [Review { possible: Span(-600, -400), is_contradicted: false }]
}

test "a look back holds the true time, even from an exact reply and with the worst crystal" {
  var server = Server(-240_000, 0, each(-max_drift, max_drift))
  server.stamp_filing(1)
  server.run_for(260_000)
  server.hear([Span(20_000, 20_000)], 1)
  server.review()
  expect reviewed_ranges(server)[0].has(-240_000)
}
