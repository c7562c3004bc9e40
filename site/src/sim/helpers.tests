import ./action { Action }
import ./receipt { Receipt, Tally, receipts_of, tally_of }
import ./replay { Replay }

// Mends Slow network, Blackout or Conspiracy.
pub const repair: List<Action> = [:set_removed(:pool, true), :set_removed(:state, true)]

pub fn make_moves(edit replay: Replay, actions: [Action]) {
  for action in actions { replay.act(action) }
}

pub fn tally(replay: Replay) -> Tally { tally_of(receipts_of(replay.night)) }

pub fn receipt_for(replay: Replay, title: Str) -> Receipt {
  receipts_of(replay.night).first_where(it => it.title == title) else panic("it wasn't filed")
}
