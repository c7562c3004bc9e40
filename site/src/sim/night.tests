import ../rules/verdict { Verdict }

fn night_after(actions: [Action]) -> Night {
  var night = Night()
  for action in actions { night.apply(action) }
  night.run_to(night_start + 60_000)
  night
}

fn standings(night: Night) -> List<Standing> {
  Source.all.map(source => night.standing_of(source, :civil))
}

test "clocks that boot wrong settle within the best source's margin" {
  night = night_after([])
  expect night.stations.map(station => station.history[0].error) == [700, -800, 300]
  expect night.stations.all(station => station.server.error().abs() <= Source.gps.margin)
  expect night.stations[0].history.size == 61
}

test "two liars are rejected, and three are believed" {
  var night = night_after([:set_lie(:gps, 1200), :set_lie(:lab, 1200)])
  expect standings(night) == [:rejected, :rejected, :agrees, :agrees, :agrees]
  expect not night.stations[0].server.is_misled
  night.apply(:set_lie(:pool, 1200))
  expect standings(night) == [:agrees, :agrees, :rejected, :rejected, :agrees]
  expect night.stations[0].server.is_misled
  night.apply(:set_lie(:gps, 0))
  expect not night.stations[0].server.is_misled
}

test "vanished sources count against the majority until they're removed" {
  var night =
    night_after([:set_silent(:gps, true), :set_silent(:lab, true), :set_silent(:pool, true)])
  night.apply(:set_removed(:gps, true))
  expect standings(night) == [:removed, :silent, :unconfirmed, :unconfirmed, :silent]
  night.apply(:set_removed(:lab, true))
  expect standings(night) == [:removed, :removed, :agrees, :agrees, :silent]
}

test "one liar among four silent sources isn't believed" {
  var night =
    night_after([Source.lab, :state, :radio, :pool].map(it => Action.set_silent(it, true)))
  night.apply(:set_lie(:gps, 1200))
  expect standings(night) == [:unconfirmed, :silent, :silent, :silent, :silent]
  expect night.stations.all(station => station.server.clock.possible().has(night.now))
}

test "two liars can't leave a filing in doubt half a second from midnight" {
  (arrival, verdict) = each((-441, Verdict.on_time), (441, Verdict.late))
  lie = each(-1500, -400, -200, 200, 400, 1500)
  var night = night_after([:set_lie(:gps, lie), :set_lie(:lab, lie)])
  night.run_to(arrival)
  for office in Office.all { night.apply(:file(office, "Roe v. Doe")) }
  expect night.stations.all(station => station.server.filings[0].first_verdict() == verdict)
}

test "a lagging source still agrees, with a range that's wider by the round trip" {
  night = night_after([:set_lagging(:gps, true)])
  expect night.stations[0].last_poll.replies[0]?.width() == 240 + 1200
  expect night.standing_of(:gps, :civil) == :agrees
}

test "unplugging one server leaves the others synchronized" {
  night = night_after([:set_unplugged(:criminal, true)])
  expect night.stations.map(station => station.server.clock.is_synchronized())
    == [true, false, true]
}

test "whatever is done, no clock goes back unless it's set, and only a lie can mislead one" (
  steps: List<(u16, Action)>,
) {
  var night = Night(), has_lied = false
  for (pause, action) in steps {
    before = night.stations.map(station => station.server.clock.stamp())
    night.apply(action)
    night.run_to(night.now + pause / 8)
    if action is :set_lie(_, lie) and lie != 0 { has_lied = true }

    for i, station in night.stations {
      expect station.server.now == night.now
      expect action == :set_clock(station.office) or station.server.clock.stamp() >= before[i]
      expect has_lied or station.server.clock.possible().has(night.now)
    }
  }
}

test "sources that vote for the best range agree, and those outside the possible one are rejected" (
  actions: List<Action>,
) {
  var night = Night()
  for action in actions {
    night.apply(action)
    station = night.stations[0]
    found = station.server.clock.agreement else {
      expect standings(night).all(standing => standing is :unconfirmed | :silent | :removed)
      continue
    }

    expect standings(night).count(standing => standing == :agrees) == found.votes
    for i, reply in station.last_poll.replies {
      range = reply else continue
      is_apart = range.latest < found.best.earliest or found.best.latest < range.earliest
      is_outside = range.latest < found.possible.earliest or found.possible.latest < range.earliest
      expect (standings(night)[i] == :agrees) == not is_apart
      expect (standings(night)[i] == :rejected) == is_outside
      expect (standings(night)[i] == :unconfirmed) == (is_apart and not is_outside)
    }
  }
}

test "an action is logged once, as the event that it returns" (actions: List<Action>) {
  var night = Night()
  for action in actions {
    logged_before = night.log.size
    event = night.apply(action)
    entries = night.log[logged_before..]
    expect entries.filter(it => it.event is not (:lost_majority(_) | :found_majority(_)))
      == [LogEntry { at: night.now, event }]

    // A fault or a repair comes before the poll that it causes, and a setting after its poll.
    expect (if event is :did(_) { entries.first() } else { entries.last() })?.event == event
    match action {
      :file(office, _) => expect event is :filed(by, filing)
        and by == office
        and night.stations[Int(office)].server.filings.last() == filing
      :set_clock(office) => expect event is :asked_to_set(asked, _) and asked == office
      :review => expect event is :reviewed(_)
      else => expect event == :did(action)
    }
  }
}
