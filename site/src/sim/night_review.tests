// Reviews, over whole nights.
import ../rules/review { Review }
import ../rules/review_record { ReviewRecord }
import ../rules/span { Span }
import ./action { Action }
import ./drill { Drill }
import ./helpers { make_moves, receipt_for, repair, tally }
import ./night { night_end }
import ./receipt { Tally, receipts_of }
import ./replay { Replay }
import ./review_summary { ReviewSummary }
import ./station { Office, Station }

// Makes these moves and then reviews, and returns the summary.
fn review_after(edit replay: Replay, moves: [Action]) -> ReviewSummary {
  make_moves(edit replay, moves)
  :reviewed(summary) = replay.act(:review) else panic("a review has a summary")
  summary
}

fn count_contradicted(replay: Replay) -> Int {
  receipts_of(replay.night).count(receipt => receipt.review?.is_contradicted == true)
}

test "a blackout's review skips every server, until it's repaired" {
  var replay = Replay(:blackout, night_end)
  expect review_after(edit replay, []) == ReviewSummary { skipped: Office.all, changed: 0 }
  for move in repair {
    expect tally(replay) == Tally { on_time: 8, uncertain: 9, late: 2, miscalled: 0 }
    replay.act(move)
  }

  expect tally(replay) == Tally { on_time: 8, uncertain: 9, late: 2, miscalled: 0 }
  expect review_after(edit replay, []) == ReviewSummary { skipped: [], changed: 6 }
  expect tally(replay) == Tally { on_time: 11, uncertain: 3, late: 5, miscalled: 0 }
  expect count_contradicted(replay) == 0
  expect receipt_for(replay, "Nakamura v. Fenwick").review?.possible == Span(-1622, -929)
  expect receipt_for(replay, "State v. Okafor").review?.possible == Span(-682, 2)
}

test "a prompt review settles more, is wound back and replayed, and gives way to the next" {
  var replay = Replay(:blackout, 5000)
  expect review_after(edit replay, repair).changed == 7
  replay.seek(night_end)
  expect tally(replay) == Tally { on_time: 12, uncertain: 2, late: 5, miscalled: 0 }
  expect receipt_for(replay, "State v. Okafor").review?.possible == Span(-696, -161)
  expect receipt_for(replay, "Tardy v. Swift Freight").review is none
  replay.seek(4000)
  expect tally(replay) == Tally { on_time: 8, uncertain: 9, late: 1, miscalled: 0 }
  replay.seek(night_end)
  expect tally(replay) == Tally { on_time: 12, uncertain: 2, late: 5, miscalled: 0 }
  expect review_after(edit replay, []).changed == 6
  expect tally(replay) == Tally { on_time: 11, uncertain: 3, late: 5, miscalled: 0 }
}

test "a jump doesn't move a look back, but a change of drift does" {
  (moves, range) = each<(List<Action>, Span)>(
    ([:jump(:civil)], Span(-1622, -929)),
    ([:jump(:civil), :set_drift(:civil, -4)], Span(-1495, -804)),
  )
  var replay = Replay(:blackout, 2000)
  make_moves(edit replay, moves)
  replay.seek(night_end)
  _ = review_after(edit replay, repair)
  expect receipt_for(replay, "Nakamura v. Fenwick").review?.possible == range
}

test "a review undoes a conspiracy's miscalls, but doesn't notice an old false range" {
  var replay = Replay(:conspiracy, night_end)
  expect review_after(edit replay, repair) == ReviewSummary { skipped: [], changed: 6 }
  expect tally(replay) == Tally { on_time: 12, uncertain: 2, late: 5, miscalled: 0 }
  expect receipt_for(replay, "State v. Okafor").review
    == Review { possible: Span(-486, -42), is_contradicted: true }
  expect receipt_for(replay, "State v. Dunmore").review
    == Review { possible: Span(-185_671, -185_395), is_contradicted: false }
  expect review_after(edit replay, [:set_unplugged(:civil, true)])
    == ReviewSummary { skipped: [:civil], changed: 6 }
  expect tally(replay) == Tally { on_time: 12, uncertain: 2, late: 5, miscalled: 0 }
}

test "a server that's skipped keeps its miscalls" {
  var replay = Replay(:conspiracy, night_end)
  replay.act(:set_unplugged(:civil, true))
  expect review_after(edit replay, repair) == ReviewSummary { skipped: [:civil], changed: 3 }
  expect tally(replay) == Tally { on_time: 10, uncertain: 2, late: 7, miscalled: 2 }
}

test "a misled review makes nobody late who was on time, and the next puts it right" {
  lies: List<Action> = [:set_lie(:pool, 1200), :set_lie(:state, 1200), :set_lie(:lab, 1200)]
  var replay = Replay(:calm, night_end)
  _ = review_after(edit replay, lies)
  expect tally(replay) == Tally { on_time: 8, uncertain: 4, late: 7, miscalled: 1 }
  expect receipt_for(replay, "Reyes v. Bright Dairy").review
    == Review { possible: Span(-749, 839), is_contradicted: true }
  expect receipts_of(replay.night).filter(it => it.is_miscalled()).map(it => it.title)
    == ["Hale v. Meridian Bank"]
  expect review_after(edit replay, [:set_lie(:pool, 0), :set_lie(:state, 0), :set_lie(:lab, 0)])
    == ReviewSummary { skipped: [], changed: 0 }
  expect tally(replay) == Tally { on_time: 12, uncertain: 2, late: 5, miscalled: 0 }
  expect count_contradicted(replay) == 0
}

type Steps = List<(u16, Action)> where it.size <= 8

test "whatever was done, a review is logged truly and changes only the servers' review records" (
  drill: Drill,
  steps: Steps,
) {
  var replay = Replay(drill, -2000)
  for (pause, action) in steps {
    replay.act(action)
    replay.seek(replay.night.now + pause / 16)
    before = copy replay.night
    summary = review_after(edit replay, [])
    receipts = receipts_of(replay.night)
    expect summary.changed
      == receipts.count(it => it.current_verdict() != it.filing.first_verdict())
    expect replay.night.log.size == before.log.size + 1
    for i, station in replay.night.stations {
      was = before.stations[i]
      expect Station { ..station, server: was.server } == was
      (server, old_server) = (station.server, was.server)
      expect (server.now, server.clock, server.drift, server.filings, server.is_misled)
        == (
          old_server.now,
          old_server.clock,
          old_server.drift,
          old_server.filings,
          old_server.is_misled,
        )
      expect summary.skipped.has(station.office) == not old_server.clock.is_synchronized()
      if summary.skipped.has(station.office) {
        expect server.review_record
          == ReviewRecord { ..old_server.review_record, skipped_count: server.filings.size }
      }
    }
  }
}
