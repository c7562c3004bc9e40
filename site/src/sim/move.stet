// The technician's moves, and which of them count as one drag.
import ./action { Action }
import ./drill { Cue }

// A slider that rests for longer than this many milliseconds has ended its drag.
const longest_rest = 3000

pub data Move {
  cue: Cue,
  // Whether it was made with a slider. A lie can come from a button too, which is never a drag.
  is_dragged: Bool,
  // How long the night's log was when it was made, as it will be again in a replay. A slider's move
  // is logged at just that position.
  log_position: Int,
}

// Whether the next of these moves carries on the same drag, so that the logbook leaves this one
// out. Anything that's logged between them ends the drag, such as a filing or a lost majority.
pub fn is_mid_drag(moves: [Move], index: Int) -> Bool {
  move = moves[index]
  next = moves.get(index + 1) else return false
  move.is_dragged
    and next.is_dragged
    and have_one_slider(move.cue.action, next.cue.action)
    and next.cue.at - move.cue.at <= longest_rest
    and next.log_position == move.log_position + 1
}

fn have_one_slider(first: Action, next: Action) -> Bool {
  match (first, next) {
    (:set_lie(a, _), :set_lie(b, _)) => a == b
    (:set_drift(a, _), :set_drift(b, _)) => a == b
    else => false
  }
}
