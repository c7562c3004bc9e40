// What the technician is told after asking for a clock to be set.
import ../format
import ../rules/server_clock { ServerClock, nanos_per_milli }
import ./station { Office }

// These are in milliseconds, as a card shows them.
pub type SettingSummary =
  | no_majority
  | set(moved: Int)
  // Its last stamp was in the way, and it has `left` still to correct.
  | stopped(moved: Int, left: Int)

// The clock has just been asked to set itself, and read `before` until then.
pub fn summarize_setting(clock: ServerClock, before: Int) -> SettingSummary {
  if not clock.is_synchronized() { return :no_majority }
  moved = clock.stamp() - before
  if clock.correction == 0 { return :set(moved) }
  :stopped(moved, clock.correction / nanos_per_milli)
}

pub fn SettingSummary.text(self, office: Office) -> Text {
  match self {
    :no_majority => "{office.label}'s clock wasn't set, because it has no majority."
    :set(moved) => "{office.label}'s clock was set. Its reading moved by {format.offset(moved)}."
    :stopped(moved, left) => "{office.label}'s clock was set only as far as its last stamp, since stamps never run backward. "
      + "It moved by {format.offset(moved)}, and will lose the other {format.length(left)} gently."
  }
}
