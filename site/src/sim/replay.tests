import ./helpers { make_moves, repair, tally }
import ./receipt { Tally }
import ./source { Source }

// Twelve filings come well before midnight, two within 70 ms of it, and five well after.
const best_tally = Tally { on_time: 12, uncertain: 2, late: 5, miscalled: 0 }

fn outcome(drill: Drill, moves: [Action]) -> Tally {
  var replay = Replay(drill, -30_000)
  make_moves(edit replay, moves)
  replay.seek(night_end)
  tally(replay)
}

test "one liar or a runaway clock changes no verdict" {
  expect outcome(each(Drill.calm, Drill.one_liar, Drill.runaway), []) == best_tally
}

test "lag leaves in doubt the filings from half a second before midnight to a second after" {
  expect outcome(:slow_network, []) == Tally { on_time: 11, uncertain: 5, late: 3, miscalled: 0 }
}

test "a blackout costs certainty, but miscalls nobody" {
  // By midnight the ranges reach about 1.35 s either way from clocks that have drifted by +0.64,
  // -0.85 and +0.21 s. That leaves four filings in doubt at Civil, three at Criminal and two at
  // Appeals.
  expect outcome(:blackout, []) == Tally { on_time: 8, uncertain: 9, late: 2, miscalled: 0 }
}

test "a conspiracy has the last second's four timely filings called late" {
  expect outcome(:conspiracy, []) == Tally { on_time: 8, uncertain: 1, late: 10, miscalled: 4 }
}

test "a conspiracy that's cut to two against two leaves those four in doubt" {
  expect outcome(:conspiracy, [:set_removed(:pool, true)])
    == Tally { on_time: 8, uncertain: 7, late: 4, miscalled: 0 }
}

test "one liar miscalls nobody, even when two other sources have vanished" {
  moves: List<Action> = [:set_silent(:lab, true), :set_silent(:state, true), :set_lie(:gps, 250)]
  expect outcome(:calm, moves).miscalled == 0
}

test "one liar miscalls nobody, even when only one other source is left" {
  removals = [Source.lab, :state, :radio].map(source => Action.set_removed(source, true))
  expect outcome(:calm, removals + [Action.set_lie(:gps, 250)]).miscalled == 0
}

test "removing two of the three bad sources mends each of those nights" {
  expect outcome(each(Drill.slow_network, Drill.blackout, Drill.conspiracy), repair) == best_tally
}

test "a move after a rewind drops the later ones" {
  var replay = Replay(:calm, -100_000)
  replay.act(:set_silent(:gps, true))
  replay.seek(-110_000)
  replay.act(:set_silent(:lab, true))
  replay.seek(0)
  expect replay.night.conditions.map(condition => condition.is_silent)
    == [false, true, false, false, false]
}

test "a rewind runs the very same night again" (drill: Drill, steps: [(u16, Action); 6]) {
  var replay = Replay(drill, night_start)
  for (pause, action) in steps {
    replay.act(action)
    replay.seek(replay.night.now + pause / 2)
  }

  before = copy replay.night
  replay.seek(before.now + 1)
  replay.seek(before.now)
  expect replay.night == before
}

// The jumps are in units of 0.4 s, so they often land on a poll, a drill's filing or another move.
type Step = act(Action) | play(u8) | wind_back(u8) | nudge(i8)
type Steps = List<Step> where it.size <= 12

// Runs a night from its start in one go. The drill's cues come before moves at the same time.
fn plain_night(drill: Drill, moves: [Cue], until: Int) -> Night {
  var night = Night(), left = drill.cues() + moves
  while left.map(cue => cue.at).min() is some(next) and next <= until {
    night.run_to(next)
    for cue in left {
      if cue.at == next { night.apply(cue.action) }
    }

    left.retain(cue => cue.at != next)
  }

  night.run_to(until)
  night
}

test "however it's played and wound back, a night is the one that its moves make" (
  drill: Drill,
  start: u8,
  steps: Steps,
) {
  var now = -240_000 + Int(start) * 1000, moves = List<Cue>()
  var replay = Replay(drill, now)
  for step in steps {
    match step {
      :act(action) => moves = moves.filter(move => move.at <= now) + [Cue { at: now, action }]
      :play(units) => now += Int(units) * 400
      :wind_back(units) => now -= Int(units) * 400
      :nudge(millis) => now += millis
    }

    if step is :act(action) { replay.act(action) } else { replay.seek(now) }
    now = now.clamp(-240_000, 20_000)
    expect replay.moves.map(move => move.cue) == moves
    expect replay.night == plain_night(drill, moves, now)
  }
}

test "a move at the night's first or last instant is played once" {
  time = each(night_start, night_end)
  var replay = Replay(:calm, time)
  replay.act(:file(:civil, "Roe v. Doe"))
  for goal in [night_end, night_start, night_start, night_end, night_end + 1] { replay.seek(goal) }
  expect replay.night.titles.count(title => title == "Roe v. Doe") == 1
}
