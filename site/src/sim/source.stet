// The time sources, and what each one replies in the condition that it's in.
import random
import ../rules/promised
import ../rules/span { Span }

// `margin` is the error that a source admits to, in milliseconds either way.
pub table Source | label: Str       | margin: Size {
  gps            | "Roof GPS"       | 120
  lab            | "National lab"   | 150
  state          | "State network"  | 210
  radio          | "Longwave radio" | 240
  pool           | "Public pool"    | 300
}

// How far ahead of the true time a source claims it is, in milliseconds. Zero is honest.
pub const max_lie = 1500
pub type Lie = Int where -max_lie <= it <= max_lie

// On a lagging link, the question and the answer each take this many milliseconds longer.
const lag_out = 300
const lag_back = 900

pub data Condition {
  lie: Lie = 0,
  is_lagging: Bool = false,
  is_silent: Bool = false,
  is_removed: Bool = false,
}

pub spec fn Condition.is_truthful(self) -> Bool { @lie == 0 and not @is_silent and not @is_removed }

pub spec fn Condition.answers(self) -> Bool { not @is_silent and not @is_removed }

// How far its reply can spread from the time that it claims, in milliseconds either way.
pub spec fn Condition.spread(self) -> Int {
  if @is_lagging { promised.lagging_spread } else { promised.prompt_spread }
}

// Whether a source in this condition could give this reply at this time.
pub spec fn Condition.could_give(self, reply: Span?, now: Int) -> Bool {
  range = reply else return not @answers()
  claimed = now + @lie
  @answers() and range.earliest <= claimed <= range.latest and range.is_within(@spread(), claimed)
}

pub spec fn count_in_use(conditions: [Condition]) -> Int {
  conditions.count(it => not it.is_removed)
}

// Whether more than half of the sources in use answer honestly, with replies of at most this
// spread. `lagging_spread` counts every honest source, and `prompt_spread` only those that don't
// lag.
pub spec fn are_mostly_honest(conditions: [Condition], spread: Int) -> Bool {
  2 * count_honest(conditions, spread) > count_in_use(conditions)
}

pub spec fn count_honest(conditions: [Condition], spread: Int) -> Int {
  conditions.count(it => it.is_truthful() and it.spread() <= spread)
}

// Whether more than half of the sources in use answer with a lie.
pub spec fn are_mostly_lying(conditions: [Condition]) -> Bool {
  2 * count_lying(conditions) > count_in_use(conditions)
}

pub spec fn count_lying(conditions: [Condition]) -> Int {
  conditions.count(it => it.answers() and it.lie != 0)
}

// The range that a server works out from this source's answer. `seed` picks the answer's jitter.
pub fn Source.reply(self, condition: Condition, now: Int, seed: Int) -> Span? {
  claim (result is none) == (condition.is_silent or condition.is_removed)

  // Lag makes an honest source vague, but never wrong.
  claim if condition.lie == 0 and result is some(range) { range.has(now) }
  claim condition.could_give(result, now)

  if condition.is_silent or condition.is_removed { return none }
  var rng = random.stream(seed, Int(self))
  said = now + condition.lie + rng.between(-@margin / 3, @margin / 3)

  // A server can time the round trip, but can't tell which half was slow, so it allows for all of
  // it.
  (out, back) = if condition.is_lagging { (lag_out, lag_back) } else { (0, 0) }
  Span(said - @margin - back, said + @margin + out)
}
