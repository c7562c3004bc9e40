// A night that can be wound back. Going back runs it again from its start, so nothing in it ever
// has to run in reverse.
import ./action { Action }
import ./drill { Cue, Drill }
import ./event { Event }
import ./night { Night, carries_on, night_end, night_start }
import ./station { Office }

pub type Replay {
  pub readonly drill: Drill,
  // What the technician did. After a rewind, some of these are still to come.
  pub readonly moves: List<Cue> = [],
  // How long the night's log was when each of those was made, as it will be again in a replay.
  pub readonly log_positions: List<Int> = [],
  pub readonly night: Night,
}
  claim @log_positions.size == @moves.size
  claim night_start <= @night.now <= night_end
  // Only winding back can undo a filing.
  claim every method {
    @night.now < old @night.now or carries_on(old @night.stations, @night.stations)
  }
  // Only that, or the technician's setting of that very clock, can show one at an earlier time.
  claim every method {
    @night.now < old @night.now or goes_back_only_if_set(old @night, @night, @moves)
  }

spec fn goes_back_only_if_set(before: Night, after: Night, moves: [Cue]) -> Bool {
  every office: Office {
    after.stations[Int(office)].server.clock.reading
        >= before.stations[Int(office)].server.clock.reading
      or any move in moves {
        move.action == :set_clock(office) and before.now <= move.at <= after.now
      }
  }
}

pub fn Replay.new(drill: Drill, time: Int) -> Replay {
  var replay = Replay { drill, night: Night() }
  replay.seek(time)
  replay
}

pub fn Replay.seek(edit self, time: Int) {
  claim @night.now == time.clamp(night_start, night_end)
  claim @moves == old @moves and @drill == old @drill

  goal = time.clamp(night_start, night_end)
  var first_due = @night.now + 1
  if goal < @night.now {
    @night = Night()
    first_due = night_start
  }

  // The sort is stable, so cues at the same time keep the order in which they first happened.
  due = (@drill.cues() + @moves).filter(cue => first_due <= cue.at <= goal)
  for cue in due.sorted_by(it => it.at) {
    invariant goal < old @night.now or carries_on(old @night.stations, @night.stations)
    invariant goal < old @night.now or goes_back_only_if_set(old @night, @night, @moves)
    invariant night_start <= @night.now <= goal

    @night.run_to(cue.at)
    @night.apply(cue.action)
  }

  @night.run_to(goal)
}

// Acting after a rewind starts a new future, without the moves that had been made in the old one.
pub fn Replay.act(edit self, action: Action) -> ignorable Event {
  claim @night.now == old @night.now and @night.reflects(action)

  // It's remembered, and so is every move up to now.
  claim @moves
    == (old @moves).filter(move => move.at <= @night.now) + [Cue { at: @night.now, action }]

  now = @night.now
  @moves.retain(move => move.at <= now)
  @log_positions.truncate(@moves.size)
  @moves.push(Cue { at: now, action })
  @log_positions.push(@night.log.size)
  @night.apply(action)
}
