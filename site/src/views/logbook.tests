import ../sim/action { Action }
import ../sim/drill { Drill }
import ../sim/night { Night, night_end }
import ../sim/source { Lie }
import ../sim/station { Office }
import ../rules/server { Drift }

// The steps use only a few of the controls, so that the same one is often used twice running.
type Step = press(Lie) | drag(Lie) | drift(Drift) | file
type Pause = Int where 1 <= it <= 4000

fn action_for(step: Step) -> Action {
  match step {
    :press(size) => :set_lie(:gps, size)
    :drag(size) => :drag_lie(:gps, size)
    :drift(rate) => :set_drift(:civil, rate)
    :file => :file(:civil, "Roe v. Doe")
  }
}

// What someone who reads the logbook would take the GPS's lie and Civil's drift to be at a time.
fn as_logged(night: Night, time: Int) -> (Int, Int) {
  var lie = 0, drift = Office.civil.drift
  for line in lines_of(night.log) {
    entry = line.entry
    if entry.at > time { break }
    if entry.event is :did(:set_lie(_, size) | :drag_lie(_, size)) { lie = size }
    if entry.event is :did(:set_drift(_, rate)) { drift = rate }
  }

  (lie, drift)
}

test "the logbook tells how things stood when each filing came, and how they stand now" (
  steps: List<(Pause, Step)>,
) {
  var night = Night(), moments = List<(Int, (Int, Int))>()
  for i, (pause, step) in steps {
    night.run_to(night.now + pause)
    night.apply(action_for(step))

    if step is :file or i == steps.size - 1 {
      moments.push((night.now, (night.conditions[0].lie, night.stations[0].server.drift)))
    }
  }

  for (time, settings) in moments { expect as_logged(night, time) == settings }
  expect lines_of(night.log).count(line => line.entry.event is :did(:set_lie(_, _)))
    == steps.count(((_, step)) => step is :press(_))
}

// Each shift moves the night either way, in units of 20 ms, from a start among the last filings.
type Session = List<(i8, Step?)> where it.size <= 16

fn drags_in(lines: [Line]) -> List<LogEntry> {
  lines.map(line => line.entry).filter(it => it.event is :did(:drag_lie(_, _) | :set_drift(_, _)))
}

test "the drags that are listed as still to come are just those that the log will list" (
  drill: Drill,
  session: Session,
) {
  var replay = Replay(drill, -2000)
  for (shift, step) in session {
    replay.seek(replay.night.now + Int(shift) * 20)
    if step is some(made) { replay.act(action_for(made)) }
  }

  replay.seek(night_end)
  logged = drags_in(lines_of(replay.night.log))
  for time in [0, -2000, -60_000] {
    replay.seek(time)
    expect drags_in(lines_ahead(replay)) == logged.filter(entry => entry.at > time)
  }
}
