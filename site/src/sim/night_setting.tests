// Setting a clock, over whole nights.
import ../rules/server { Filing }
import ../rules/span { Span }
import ./action { Action }
import ./drill { Drill }
import ./helpers { make_moves, receipt_for, repair, tally }
import ./night { Night, night_end, night_start }
import ./receipt { Receipt, Tally, receipts_of }
import ./replay { Replay }
import ./setting_summary { SettingSummary }
import ./station { Office }

// Sets a clock, and returns the summary.
fn set_clock(edit replay: Replay, office: Office) -> SettingSummary {
  :asked_to_set(asked, summary) =
    replay.act(:set_clock(office)) else panic("a setting has a summary")
  expect asked == office
  summary
}

fn readings(night: Night) -> List<Int> {
  night.stations.map(station => station.server.clock.stamp())
}

test "setting one clock moves no other, and setting it again moves nothing" {
  var replay = Replay(:calm, night_start)
  expect readings(replay.night) == [-239_300, -240_800, -239_700]
  for moved in [804, 0] {
    expect set_clock(edit replay, :criminal) == :set(moved)
    expect readings(replay.night) == [-239_300, -239_996, -239_700]
  }
}

test "a runaway clock is set back, and the setting is wound back and replayed" {
  var replay = Replay(:runaway, -5000)
  expect readings(replay.night)[1] == -4217
  expect set_clock(edit replay, :criminal) == :set(-785) and readings(replay.night)[1] == -5002
  for _ in 0..2 {
    replay.seek(night_end)
    expect tally(replay) == Tally { on_time: 12, uncertain: 2, late: 5, miscalled: 0 }
    filing = receipt_for(replay, "State v. Okafor").filing
    expect (filing.stamp, filing.first_range) == (-383, Span(-605, -148))
    replay.seek(-6000)
    expect readings(replay.night)[1] == -5163
  }
}

test "a clock isn't set in a blackout, until it's repaired" {
  var replay = Replay(:blackout, -60_000)
  expect set_clock(edit replay, :criminal) == :no_majority and readings(replay.night)[1] == -60_596
  make_moves(edit replay, repair)
  expect readings(replay.night)[1] == -60_596
  expect set_clock(edit replay, :criminal) == :set(599) and readings(replay.night)[1] == -59_997
}

test "a misled server is set wrong" {
  var replay = Replay(:conspiracy, -188_000)
  expect readings(replay.night)[0] == -187_865
  expect set_clock(edit replay, :civil) == :set(1096) and readings(replay.night)[0] == -186_769
  expect replay.night.stations[0].server.error() == 1231
}

test "a review finds just what it would if no clock had been set" {
  var replay = Replay(:blackout, 15_000)
  make_moves(edit replay, repair)
  for office in Office.all { expect set_clock(edit replay, office) is :set(_) }
  replay.seek(night_end)
  replay.act(:review)
  expect tally(replay) == Tally { on_time: 11, uncertain: 3, late: 5, miscalled: 0 }
  receipt = receipt_for(replay, "Nakamura v. Fenwick")
  expect (receipt.filing.stamp, receipt.current_range()) == (-501, Span(-1622, -929))
}

test "a clock that has just stamped a filing goes back no further than that stamp" {
  var replay = Replay(:runaway, -5000)
  replay.act(:file(:criminal, "Roe v. Doe"))
  expect set_clock(edit replay, :criminal) == :stopped(0, -785)

  // Half a second at 94.6% of the true speed is 473 ms, and its aim moves on by the whole 500.
  replay.seek(-4500)
  expect set_clock(edit replay, :criminal) == :stopped(-473, -285)
  replay.act(:file(:criminal, "Poe v. Doe"))
  expect receipt_for(replay, "Poe v. Doe").filing.stamp == -4217
  replay.seek(-4215)
  expect set_clock(edit replay, :criminal) is :set(_) and readings(replay.night)[1] == -4217
}

// Settings, jumps and filings are drawn more often than the rest, so that they meet.
type Step = set(Office) | jump(Office) | file(Office) | other(Action)
type Steps = List<(u8, Step)> where it.size <= 24

fn action_for(step: Step) -> Action {
  match step {
    :set(office) => :set_clock(office)
    :jump(office) => :jump(office)
    :file(office) => :file(office, "Roe v. Doe")
    :other(action) => action
  }
}

// Setting a drift to what it already is does nothing but poll.
fn plain_poll(night: Night) -> Action { :set_drift(:civil, night.stations[0].server.drift) }

fn without_stamps(night: Night) -> List<Receipt> {
  receipts_of(night).map(it => Receipt { ..it, filing: Filing { ..it.filing, stamp: 0 } })
}

test "a night with settings has the ranges and verdicts of one with plain polls in their place" (
  drill: Drill,
  steps: Steps,
) {
  var with_settings = Replay(drill, -2000), with_polls = Replay(drill, -2000)
  for (pause, step) in steps {
    action = action_for(step)
    with_settings.act(action)
    with_polls.act(if action is :set_clock(_) { plain_poll(with_polls.night) } else { action })
    time = with_polls.night.now + Int(pause) * 4
    with_settings.seek(time)
    with_polls.seek(time)
    expect without_stamps(with_settings.night) == without_stamps(with_polls.night)
  }

  with_settings.act(:review)
  with_polls.act(:review)
  expect without_stamps(with_settings.night) == without_stamps(with_polls.night)
}

test "whatever was done, a setting is logged truly, and no stamp runs backward" (
  drill: Drill,
  steps: Steps,
) {
  var replay = Replay(drill, -2000)
  for (pause, step) in steps {
    replay.seek(replay.night.now + Int(pause) * 4)
    :set_clock(office) = action_for(step) else {
      replay.act(action_for(step))
      continue
    }

    var polled = copy replay.night
    polled.apply(plain_poll(polled))
    summary = set_clock(edit replay, office)
    for i, station in replay.night.stations {
      expect (station.office == office and summary != :no_majority) or station == polled.stations[i]
    }

    was = polled.stations[Int(office)].server
    found = was.clock.agreement else {
      expect summary == :no_majority
      continue
    }

    aim = (found.best.earliest + found.best.latest).floor_div(2)
    goal =
      (was.filings.map(filing => filing.stamp) + [aim]).max() else panic("the list has the aim")
    moved = goal - was.clock.stamp()
    expect readings(replay.night)[Int(office)] == goal
    expect summary == if goal == aim { :set(moved) } else { :stopped(moved, aim - goal) }
  }

  for station in replay.night.stations {
    stamps = station.server.filings.map(filing => filing.stamp)
    expect stamps == stamps.sorted()
  }
}
