// A night that can be wound back. Going back runs it again from its start, so nothing in it ever
// has to run in reverse.
import ./action { Action }
import ./drill { Cue, Drill }
import ./event { Event }
import ./move { Move }
import ./night { Night, carries_on, night_end, night_start }
import ./station { Office }

pub type Replay {
  pub readonly drill: Drill,
  // What the technician did. After a rewind, some of these are still to come.
  pub readonly moves: List<Move> = [],
  pub readonly night: Night,
}
  claim night_start <= @night.now <= night_end
  // Only winding back can undo a filing.
  claim every method {
    @night.now < old @night.now or carries_on(old @night.stations, @night.stations)
  }
  // Only that, or the technician's setting of that very clock, can show one at an earlier time.
  claim every method {
    @night.now < old @night.now or goes_back_only_if_set(old @night, @night, @moves)
  }

spec fn goes_back_only_if_set(before: Night, after: Night, moves: [Move]) -> Bool {
  every office: Office {
    after.stations[Int(office)].server.clock.reading
        >= before.stations[Int(office)].server.clock.reading
      or any move in moves {
        move.cue.action == :set_clock(office) and before.now <= move.cue.at <= after.now
      }
  }
}

pub fn Replay.new(drill: Drill, time: Int) -> Replay {
  var replay = Replay { drill, night: Night() }
  replay.seek(time)
  replay
}

pub fn Replay.seek(edit self, time: Int) {
  claim @night.now == time.clamp(night_start, night_end)
  claim @moves == old @moves and @drill == old @drill

  goal = time.clamp(night_start, night_end)
  var first_due = @night.now + 1
  if goal < @night.now {
    @night = Night()
    first_due = night_start
  }

  // The sort is stable, so cues at the same time keep the order in which they first happened.
  due = (@drill.cues() + @moves.map(move => move.cue)).filter(cue => first_due <= cue.at <= goal)
  for cue in due.sorted_by(it => it.at) {
    invariant goal < old @night.now or carries_on(old @night.stations, @night.stations)
    invariant goal < old @night.now or goes_back_only_if_set(old @night, @night, @moves)
    invariant night_start <= @night.now <= goal

    @night.run_to(cue.at)
    @night.apply(cue.action)
  }

  @night.run_to(goal)
}

// Acting after a rewind starts a new future, without the moves that had been made in the old one.
pub fn Replay.act(edit self, action: Action, is_dragged: Bool = false) -> ignorable Event {
  claim @night.now == old @night.now and @night.reflects(action)

  // It's remembered, and so is every move up to now.
  claim @moves
    == (old @moves).filter(move => move.cue.at <= @night.now) + [
      Move { cue: Cue { at: @night.now, action }, is_dragged, log_position: old @night.log.size },
    ]

  now = @night.now
  @moves.retain(move => move.cue.at <= now)
  @moves.push(Move { cue: Cue { at: now, action }, is_dragged, log_position: @night.log.size })
  @night.apply(action)
}

// The moves that the night has played so far. They come first in `moves`.
pub fn Replay.moves_played(self) -> [Move] {
  @moves[..@moves.count(move => move.cue.at <= @night.now)]
}
