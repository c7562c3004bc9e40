// A court server, as the simulation sees it: its clock, the true time that the clock can't see, and
// the filings that it has stamped.
import ./marzullo { is_ruled_out, majority_of, votes_for }
import ./server_clock { ServerClock, is_wider }
import ./span { Span }
import ./verdict { Verdict, judge }

// How many milliseconds a crystal gains each second. It's within the tolerance that the clock
// allows for, and about a hundred times a real crystal's, so that it shows in minutes.
pub const max_drift = 4
pub type Drift = Int where -max_drift <= it <= max_drift

// A server knows that it started up no further than this from the true time, in milliseconds.
const boot_error = 1000
pub type BootOffset = Int where -boot_error <= it <= boot_error

pub data Filing {
  number: Int,
  stamp: Int,
  possible: Span,
  was_synchronized: Bool,
  // Only the simulation knows these: when it truly arrived, and whether its server was misled then.
  arrived: Int,
  was_misled: Bool = false,
}

pub fn Filing.verdict(self) -> Verdict {
  claim (result == :late) == (@possible.earliest > 0)
  claim (result == :on_time) == (@possible.latest <= 0)

  judge(@possible)
}

// Nobody who filed in time is called late, and nobody late is called on time.
pub spec fn Filing.is_called_fairly(self) -> Bool {
  @verdict() != if @arrived <= 0 { Verdict.late } else { Verdict.on_time }
}

pub type Server {
  pub readonly now: Int,
  pub readonly clock: ServerClock,
  pub drift: Drift,
  pub readonly filings: List<Filing> = [],
  // Whether, the last time that it synchronized, a majority of its sources ruled out the true time,
  // and no reply since has held it.
  pub readonly is_misled: Bool = false,
}
  // Its stamps never run backward.
  claim every later in 0..@filings.size {
    every earlier in 0..later { @filings[earlier].stamp <= @filings[later].stamp }
  }
  claim every filing in @filings { filing.stamp <= @clock.stamp() }
  // Only a filing that it took while misled can be miscalled.
  claim every filing in @filings {
    filing.was_misled or (filing.possible.has(filing.arrived) and filing.is_called_fairly())
  }
  claim @is_misled or @clock.allows(@now)
  // A filing is never changed or dropped once it's stamped, so no verdict is ever revised.
  claim every method { keeps_filings(old @filings, @filings) }
  // Only time and the Jump fault move its clock, and nothing moves it back.
  claim every method except [run_for, jump_ahead] { @clock.reading == old @clock.reading }
  claim every method { @clock.stamp() >= old @clock.stamp() }
  // Only a poll can synchronize it, mislead it or make it surer of the time.
  claim every method except [hear] {
    @clock.agreement == old @clock.agreement
      and @is_misled == old @is_misled
      and not is_wider(old @clock.bounds, @clock.bounds)
  }
  claim every method except [run_for] { @now == old @now }
  claim every method except [stamp_filing] { @filings.size == old @filings.size }

pub spec fn keeps_filings(before: [Filing], after: [Filing]) -> Bool {
  before.size <= after.size and every i, filing in before { after[i] == filing }
}

pub fn Server.new(now: Int, offset: BootOffset, drift: Drift) -> Server {
  claim not result.is_misled
  claim result.now == now and result.clock.bounds.width() == 2000 * 1_000_000

  Server { now, clock: ServerClock(now + offset, boot_error), drift }
}

pub fn Server.run_for(edit self, millis: Size) {
  claim if millis > 0 { is_wider(@clock.bounds, old @clock.bounds) }
  claim @now == old @now + millis
  claim 946_000 * millis <= @clock.reading - old @clock.reading <= 1_055_000 * millis
  claim @clock.bounds.growth_from(old @clock.bounds) >= 9960 * millis

  // The clock ticks by what its crystal counts, and nothing else happens to it.
  claim @clock == (old @clock).after_tick(millis * (1000 + @drift))

  @clock.tick(millis * (1000 + @drift))
  @now += millis
}

pub fn Server.hear(edit self, replies: [Span], asked: Size) {
  spec is_deceived = is_ruled_out(replies, asked, old @now)
  spec is_still_misled = old @is_misled and votes_for(replies, old @now) == 0
  claim @is_misled == if @clock.is_synchronized() { is_deceived } else { is_still_misled }
  claim @clock == (old @clock).after_hearing(replies, asked)

  @clock.hear(replies, asked)
  true_votes = votes_for(replies, @now)
  if @clock.is_synchronized() {
    @is_misled = replies.size - true_votes >= majority_of(asked)
  } else if true_votes > 0 {
    @is_misled = false
  }
}

pub fn Server.jump_ahead(edit self, millis: Size) {
  claim @clock.stamp() == old @clock.stamp() + millis and @clock.bounds == old @clock.bounds

  @clock.jump_ahead(millis)
}

pub fn Server.stamp_filing(edit self, number: Int) {
  claim @filings.size == old @filings.size + 1 and @filings.last()?.arrived == @now
  claim @filings.last()?.stamp == @clock.stamp()
  claim @filings.last()?.possible == @clock.possible()
  claim @filings.last()?.was_synchronized == @clock.is_synchronized()
  claim @filings.last()?.was_misled == @is_misled and @filings.last()?.number == number
  claim @clock == old @clock

  @filings.push(Filing {
    number,
    stamp: @clock.stamp(),
    possible: @clock.possible(),
    was_synchronized: @clock.is_synchronized(),
    arrived: @now,
    was_misled: @is_misled,
  })
}

// It's synchronized with the true time, and its range reaches no more than this from it.
pub spec fn Server.knows_time_within(self, reach: Int) -> Bool {
  @clock.is_synchronized() and not @is_misled and @clock.possible().is_within(reach, @now)
}

// How far ahead of the true time its clock is, in milliseconds.
pub fn Server.error(self) -> Int { @clock.stamp() - @now }
