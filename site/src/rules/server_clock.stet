// A server's clock. It never sees the true time, but only its crystal's count and what the sources
// reply. It counts in nanoseconds, where every change of speed is exact, so its state doesn't
// depend on how time is cut into ticks.
import ./marzullo { Agreement, find_agreement, is_ruled_out, votes_for }
import ./promised
import ./span { Span }

pub const nanos_per_milli = 1_000_000
const nanos_per_micro = 1000

// Speeds are in parts per thousand, which is also nanoseconds per microsecond.
pub const max_slew = 50
pub const crystal_tolerance = 5

// A gap is spread over this many microseconds, unless that would take more than `max_slew`.
const settling_time = 4_000_000

type Slew = Int where 0 <= it <= max_slew

pub type ServerClock {
  pub readonly reading: Int,
  // Where the true time could be. The reading may be outside this while it's being corrected.
  pub readonly bounds: Span,
  // How much the reading still has to gain, or to lose if this is negative.
  pub readonly correction: Int = 0,
  pub readonly slew: Slew = 0,
  pub readonly agreement: Agreement? = none,
  // The microseconds that its crystal has counted since it started.
  pub readonly count: Int = 0,
}
  claim @correction == 0 or @slew > 0
  // Only time, the Jump fault and a setting move the reading, and only a setting moves it back.
  claim every method except [tick, jump_ahead, set] { @reading == old @reading }
  claim every method except [set] { @reading >= old @reading }
  // No correction, jump or setting is counted.
  claim every method except [tick] { @count == old @count }
  // Only a poll can synchronize it, or make it surer of the time.
  claim every method except [hear] {
    @agreement == old @agreement and not is_wider(old @bounds, @bounds)
  }

// A clock that shows `time`, and is known to be within `error` of the truth, both in milliseconds.
pub fn ServerClock.new(time: Int, error: Size) -> ServerClock {
  claim result.stamp() == time and not result.is_synchronized()
  claim result.bounds.earliest == (time - error) * 1_000_000
  claim result.bounds.latest == (time + error) * 1_000_000

  ServerClock {
    reading: time * nanos_per_milli,
    bounds: Span((time - error) * nanos_per_milli, (time + error) * nanos_per_milli),
  }
}

// Moves on by the microseconds that the crystal has counted.
pub fn ServerClock.tick(edit self, counted: Size) {
  spec nominal = counted * 1000
  claim @count == old @count + counted

  // It runs forward, within 5% of its crystal's speed.
  claim 95 * nominal <= 100 * (@reading - old @reading) <= 105 * nominal

  // All that it gains or loses comes off the correction, which shrinks until there's none.
  claim @reading + @correction == old @reading + old @correction + nominal
  claim 0 <= @correction <= old @correction or old @correction <= @correction <= 0
  claim if counted > 0 and old @correction != 0 { @correction != old @correction }
  claim if counted > 0 { is_wider(@bounds, old @bounds) }

  // Each end of the bounds keeps pace with the crystal, and spreads by just 5 ms a second.
  claim 1000 * (@bounds.earliest - old @bounds.earliest) == promised.shortest_count * nominal
  claim 1000 * (@bounds.latest - old @bounds.latest) == promised.longest_count * nominal

  adjustment = @correction.clamp(-counted * @slew, counted * @slew)
  @reading += counted * nanos_per_micro + adjustment
  @correction -= adjustment
  @count += counted
  @bounds = Span(
    @bounds.earliest + counted * (nanos_per_micro - crystal_tolerance),
    @bounds.latest + counted * (nanos_per_micro + crystal_tolerance),
  )
}

// The clock that `tick` would leave. This is for the claims of the code that runs it.
pub fn ServerClock.after_tick(self, counted: Size) -> ServerClock {
  var clock = copy self
  clock.tick(counted)
  clock
}

// Takes the replies to a poll of `asked` sources. This changes the clock's speed, and never its
// reading. Without a majority it can't tell which of them is right, so it allows for them all,
// steers for none, and finishes the correction that it had.
pub fn ServerClock.hear(edit self, replies: [Span], asked: Size) {
  require replies.size <= asked

  claim @is_synchronized() == (any time: Int { 2 * votes_for(replies, time) > asked })

  // Without a majority only its bounds change. They lose no time, and take in all of every reply.
  claim if not @is_synchronized() {
    identical(self, ServerClock { ..old self, bounds: @bounds, agreement: none })
      and @bounds.covers(old @bounds)
      and every reply in replies { @allows(reply.earliest) and @allows(reply.latest) }
  }

  // That's just enough, since an end of them only moves to the end of a reply.
  claim if not @is_synchronized() and @bounds.earliest != old @bounds.earliest {
    any reply in replies { @bounds.earliest == reply.earliest * 1_000_000 }
  }

  claim if not @is_synchronized() and @bounds.latest != old @bounds.latest {
    any reply in replies { @bounds.latest == reply.latest * 1_000_000 }
  }

  // With a majority, it aims at a time that has as many votes as any.
  claim if @is_synchronized() {
    every time: Int {
      votes_for(replies, time) <= votes_for(replies, (@reading + @correction) / nanos_per_milli)
    }
  }

  // That's the middle of the best range.
  claim @agreement == find_agreement(replies, asked)
  claim if @agreement is some(found) {
    @reading + @correction == found.best.middle() * 1_000_000
      and @bounds == in_nanos(found.possible)
  }

  // Its bounds hold every time that no majority rules out, and are no wider than that takes.
  claim if @is_synchronized() {
    every time: Int { is_ruled_out(replies, asked, time) or @allows(time) }
  }

  claim if @is_synchronized() {
    not is_ruled_out(replies, asked, @possible().earliest)
      and not is_ruled_out(replies, asked, @possible().latest)
  }

  @agreement = find_agreement(replies, asked)
  found = @agreement else {
    for reply in replies { @bounds = @bounds.widened_to(in_nanos(reply)) }
    return
  }

  correction = found.best.middle() * nanos_per_milli - @reading
  @bounds = in_nanos(found.possible)
  @slew = slew_for(correction)
  @correction = correction
}

fn slew_for(correction: Int) -> Slew { min(correction.abs().ceil_div(settling_time), max_slew) }

// The clock that `hear` would leave. This is for the claims of the code that passes a poll along.
pub fn ServerClock.after_hearing(self, replies: [Span], asked: Size) -> ServerClock {
  require replies.size <= asked

  var clock = copy self
  clock.hear(replies, asked)
  clock
}

// Goes straight to the time that it's steering for, unless it's unsynchronized. If that's before
// `floor`, in milliseconds, it stops there and corrects the rest gently.
pub fn ServerClock.set(edit self, floor: Int?) {
  claim @is_setting_of(old self, floor)

  if not @is_synchronized() { return }
  aim = @reading + @correction
  @reading = if floor is some(time) { max(aim, time * nanos_per_milli) } else { aim }
  @correction = aim - @reading
  @slew = slew_for(@correction)
}

// It's that clock with the same aim and nothing left to correct, or else stopped at a floor that's
// past its aim. It's just the same if that was unsynchronized.
pub spec fn ServerClock.is_setting_of(self, before: ServerClock, floor: Int?) -> Bool {
  if not before.is_synchronized() { return self == before }
  aim = before.reading + before.correction
  @knows_the_same_as(before)
    and @reading + @correction == aim
    and if floor is some(time) and aim < time * 1_000_000 {
      @reading == time * 1_000_000
    } else {
      @correction == 0 and @speed_change() == 0
    }
}

// They differ at most in what they read, and in how that's being corrected.
pub spec fn ServerClock.knows_the_same_as(self, other: ServerClock) -> Bool {
  @bounds == other.bounds and @agreement == other.agreement and @count == other.count
}

// What a clock reads has no say in any range that it gives, now or after a tick or a poll. So no
// later range shows whether it was set.
pub proof fn ranges_ignore_the_reading(
  a: ServerClock,
  b: ServerClock,
  counted: Size,
  replies: [Span],
  asked: Size,
  count: Int,
) {
  require a.knows_the_same_as(b) and count <= a.count
  require replies.size <= asked and replies.size <= Size.max_items()

  claim a.possible() == b.possible() and a.look_back(count) == b.look_back(count)
  claim a.after_tick(counted).knows_the_same_as(b.after_tick(counted))
  claim a.after_hearing(replies, asked).knows_the_same_as(b.after_hearing(replies, asked))
}

// A fault throws the reading forward. Left alone, the clock gets back by running slow.
pub fn ServerClock.jump_ahead(edit self, millis: Size) {
  claim @stamp() == old @stamp() + millis and @bounds == old @bounds

  @reading += millis * nanos_per_milli
}

pub fn ServerClock.is_synchronized(self) -> Bool { @agreement is not none }

// The reading in milliseconds.
pub fn ServerClock.stamp(self) -> Int {
  claim 0 <= @reading - result * 1_000_000 < 1_000_000

  @reading.floor_div(nanos_per_milli)
}

// The bounds in milliseconds, rounded outward so that no possible time is lost.
pub fn ServerClock.possible(self) -> Span {
  claim every time: Int {
    if @allows(time) { result.has(time) }
  }

  // Rounding adds less than a millisecond at each end.
  claim 0 <= @bounds.earliest - result.earliest * 1_000_000 < 1_000_000
  claim 0 <= result.latest * 1_000_000 - @bounds.latest < 1_000_000

  in_millis(@bounds)
}

// What the time could have been when its crystal had counted `count`, going by its bounds now.
pub fn ServerClock.look_back(self, count: Int) -> Span {
  require count <= @count

  // For each second since, the earliest end goes back 1.005 s and the latest 0.995 s. Rounding
  // outward then adds less than a millisecond at each.
  spec earliest = @bounds.earliest - promised.longest_count * (@count - count)
  spec latest = @bounds.latest - promised.shortest_count * (@count - count)
  claim 0 <= earliest - result.earliest * 1_000_000 < 1_000_000
  claim 0 <= result.latest * 1_000_000 - latest < 1_000_000

  counted = @count - count
  in_millis(
    Span(
      @bounds.earliest - counted * (nanos_per_micro + crystal_tolerance),
      @bounds.latest - counted * (nanos_per_micro - crystal_tolerance),
    )
  )
}

// How far the true time may be from the middle of the bounds, in milliseconds.
pub fn ServerClock.uncertainty(self) -> Int {
  claim 0 <= result * 2_000_000 - (@bounds.latest - @bounds.earliest) < 2_000_000

  @bounds.width().ceil_div(2 * nanos_per_milli)
}

// How much faster than its crystal the clock is running, in parts per thousand.
pub fn ServerClock.speed_change(self) -> Int { @correction.clamp(-1, 1) * @slew }

pub spec fn ServerClock.allows(self, time: Int) -> Bool {
  @bounds.earliest <= time * nanos_per_milli <= @bounds.latest
}

fn in_nanos(span: Span) -> Span {
  Span(span.earliest * nanos_per_milli, span.latest * nanos_per_milli)
}

// Rounds outward.
fn in_millis(span: Span) -> Span {
  Span(span.earliest.floor_div(nanos_per_milli), span.latest.ceil_div(nanos_per_milli))
}

pub spec fn is_wider(a: Span, b: Span) -> Bool { a.latest - a.earliest > b.latest - b.earliest }
