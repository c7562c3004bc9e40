import ../sim/action { Action }
import ../sim/drill { Cue, Drill }
import ../sim/night { Night, night_end }
import ../sim/source { Lie }
import ../sim/station { Office }
import ../rules/server { Drift }

// The steps use only a few of the controls, so that the same one is often used twice running.
type Step = press(Lie) | drag(Lie) | drift(Drift) | file
type Pause = Int where 1 <= it <= 4000

fn action_for(step: Step) -> Action {
  match step {
    :press(size) | :drag(size) => :set_lie(:gps, size)
    :drift(rate) => :set_drift(:civil, rate)
    :file => :file(:civil, "Roe v. Doe")
  }
}

fn uses_a_slider(step: Step) -> Bool { step is :drag(_) | :drift(_) }

// What someone who reads the logbook would take the GPS's lie and Civil's drift to be at a time.
fn as_logged(lines: [Line], time: Int) -> (Int, Int) {
  var lie = 0, drift = Office.civil.drift
  for line in lines {
    entry = line.entry
    if entry.at > time { break }
    if entry.event is :did(:set_lie(_, size)) { lie = size }
    if entry.event is :did(:set_drift(_, rate)) { drift = rate }
  }

  (lie, drift)
}

test "the logbook tells how things stood when each filing came, and how they stand now" (
  steps: List<(Pause, Step)>,
) {
  var night = Night(), moves = List<Move>(), moments = List<(Int, (Int, Int))>()
  for i, (pause, step) in steps {
    night.run_to(night.now + pause)
    cue = Cue { at: night.now, action: action_for(step) }
    moves.push(Move { cue, is_dragged: uses_a_slider(step), log_position: night.log.size })
    night.apply(cue.action)

    if step is :file or i == steps.size - 1 {
      moments.push((night.now, (night.conditions[0].lie, night.stations[0].server.drift)))
    }
  }

  lines = lines_of(night.log, moves)
  for (time, settings) in moments { expect as_logged(lines, time) == settings }
  for move in moves.filter(it => it.cue.action is :set_lie(_, _) and not it.is_dragged) {
    expect lines.any(
      line => line.entry == LogEntry { at: move.cue.at, event: :did(move.cue.action) }
    )
  }
}

// Each shift moves the night either way, in units of 20 ms, from a start among the last filings.
type Session = List<(i8, Step?)> where it.size <= 16

// No session goes back this far, and no drill lies or drifts any later.
const before_any_session = -60_000

fn is_lie_or_drift(entry: LogEntry) -> Bool {
  entry.at > before_any_session and entry.event is :did(:set_lie(_, _) | :set_drift(_, _))
}

fn lies_and_drifts(lines: [Line]) -> List<LogEntry> {
  lines.map(line => line.entry).filter(is_lie_or_drift)
}

// The lies and drifts that belong in the logbook, going by which entries are neighbors in the log.
// `steps` made them, in the same order.
fn plain_listing(log: [LogEntry], steps: [Step]) -> List<LogEntry> {
  var listed = List<LogEntry>(), seen = 0
  for i, entry in log {
    if not is_lie_or_drift(entry) { continue }
    goes_on = log.get(i + 1) is some(next)
      and is_lie_or_drift(next)
      and next.at - entry.at <= 3000
      and (steps[seen], steps[seen + 1]) is (:drag(_), :drag(_)) | (:drift(_), :drift(_))
    if not goes_on { listed.push(entry) }
    seen += 1
  }

  listed
}

test "the drags that are listed as still to come are just those that the log will list" (
  drill: Drill,
  session: Session,
) {
  var replay = Replay(drill, -2000), made = List<(Int, Step)>()
  for (shift, maybe_step) in session {
    replay.seek(replay.night.now + Int(shift) * 20)
    step = maybe_step else continue
    replay.act(action_for(step), is_dragged: uses_a_slider(step))
    made.retain(((at, _)) => at <= replay.night.now)
    if step is not :file { made.push((replay.night.now, step)) }
  }

  steps = made.map(((_, step)) => step)
  replay.seek(night_end)
  logged = plain_listing(replay.night.log, steps)
  for time in [night_end, 0, -2000, before_any_session] {
    replay.seek(time)
    expect lies_and_drifts(lines_ahead(replay)) == logged.filter(entry => entry.at > time)
    expect lies_and_drifts(lines_of(replay.night.log, replay.moves_played()))
      == plain_listing(replay.night.log, steps)
  }
}
