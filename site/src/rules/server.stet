// A court server, as the simulation sees it: its clock, the true time that the clock can't see, and
// the filings that it has stamped.
import ./marzullo { is_ruled_out, majority_of, votes_for }
import ./promised
import ./review { Review, review_of }
import ./review_record { ReviewRecord }
import ./server_clock { ServerClock, is_wider }
import ./span { Span }
import ./verdict { Verdict, judge }

// How many milliseconds a crystal gains each second. It's within the tolerance that the clock
// allows for, and about a hundred times a real crystal's, so that it shows in minutes.
pub const max_drift = 4
pub type Drift = Int where -max_drift <= it <= max_drift

// A server knows that it started up no further than this from the true time, in milliseconds.
const boot_error = 1000
pub type BootOffset = Int where -boot_error <= it <= boot_error

pub data Filing {
  number: Int,
  stamp: Int,
  // The times at which its server then thought it could have arrived, whatever a review says later.
  first_range: Span,
  was_synchronized: Bool,
  // What its server's crystal had counted when it came, which a review looks back to.
  count: Int,
  // Only the simulation knows these: when it truly arrived, and whether its server was misled then.
  arrived: Int,
  was_misled: Bool = false,
}

pub fn Filing.first_verdict(self) -> Verdict {
  claim (result == :late) == (@first_range.earliest > 0)
  claim (result == :on_time) == (@first_range.latest <= 0)

  judge(@first_range)
}

// Nobody who filed in time is called late, and nobody late is called on time.
pub spec fn Filing.is_called_fairly(self) -> Bool {
  @first_verdict() != if @arrived <= 0 { Verdict.late } else { Verdict.on_time }
}

// The same, of the verdict that this range would give it.
pub spec fn Filing.is_called_fairly_by(self, range: Span) -> Bool {
  if @arrived <= 0 { range.earliest <= 0 } else { range.latest > 0 }
}

// What a filer can count on from a review, given whether the server that made it was misled.
pub spec fn Filing.is_safe_with(self, review: Review, was_misled: Bool) -> Bool {
  range = review.possible
  (if @first_verdict() == :on_time { review.verdict() != :late })
    and (if not was_misled and @is_called_fairly() { @is_called_fairly_by(range) })
    and if not was_misled and not @was_misled {
      range.has(@arrived) and @first_range.covers(range) and not review.is_contradicted
    }
}

pub type Server {
  pub readonly now: Int,
  pub readonly clock: ServerClock,
  pub drift: Drift,
  pub readonly filings: List<Filing> = [],
  // Whether, the last time that it synchronized, a majority of its sources ruled out the true time,
  // and no reply since has held it.
  pub readonly is_misled: Bool = false,
  pub readonly review_record: ReviewRecord = ReviewRecord {},
}
  // Its stamps never run backward.
  claim every later in 0..@filings.size {
    every earlier in 0..later { @filings[earlier].stamp <= @filings[later].stamp }
  }
  claim every filing in @filings { filing.stamp <= @clock.stamp() }
  // Only a filing that it took while misled can be miscalled at first.
  claim every filing in @filings {
    filing.was_misled or (filing.first_range.has(filing.arrived) and filing.is_called_fairly())
  }
  claim @is_misled or @clock.allows(@now)
  // Its crystal has timed each filing's age to within 5 ms a second.
  claim every filing in @filings {
    counted = @clock.count - filing.count
    promised.shortest_count * counted
      <= (@now - filing.arrived) * 1_000_000
      <= promised.longest_count * counted
  }
  claim @review_record.notes.size <= @filings.size
  claim every i, note in @review_record.notes {
    @filings[i].is_safe_with(note.review, @review_record.was_misled)
  }
  // No "on time" that a review has given is ever forgotten.
  claim every method {
    every i, note in old @review_record.notes {
      if note.was_on_time_in_review { @review_record.notes.get(i)?.was_on_time_in_review == true }
    }
  }
  claim every method except [review] { @review_record == old @review_record }
  // A filing is never changed or dropped once it's stamped, so it keeps its first verdict.
  claim every method { keeps_filings(old @filings, @filings) }
  // Only time, the Jump fault and a setting move its clock, and only a setting moves it back.
  claim every method except [run_for, jump_ahead, set_clock] {
    @clock.reading == old @clock.reading
  }
  claim every method except [set_clock] { @clock.stamp() >= old @clock.stamp() }
  // Only a poll can synchronize it, mislead it or make it surer of the time.
  claim every method except [hear] {
    @clock.agreement == old @clock.agreement
      and @is_misled == old @is_misled
      and not is_wider(old @clock.bounds, @clock.bounds)
  }
  claim every method except [run_for] { @now == old @now }
  claim every method except [stamp_filing] { @filings.size == old @filings.size }

pub spec fn keeps_filings(before: [Filing], after: [Filing]) -> Bool {
  before.size <= after.size and every i, filing in before { after[i] == filing }
}

pub fn Server.new(now: Int, offset: BootOffset, drift: Drift) -> Server {
  claim not result.is_misled
  claim result.now == now and result.clock.bounds.width() == 2000 * 1_000_000

  Server { now, clock: ServerClock(now + offset, boot_error), drift }
}

pub fn Server.run_for(edit self, millis: Size) {
  claim if millis > 0 { is_wider(@clock.bounds, old @clock.bounds) }
  claim @now == old @now + millis
  claim @has_kept_pace(old self, millis)
  claim @has_widened_since(old self)

  // The clock ticks by what its crystal counts, and nothing else happens to it.
  claim @clock == (old @clock).after_tick(millis * (1000 + @drift))

  @clock.tick(millis * (1000 + @drift))
  @now += millis
}

// In these true milliseconds, its clock has run at close to the true speed.
pub spec fn Server.has_kept_pace(self, before: Server, millis: Int) -> Bool {
  promised.slowest_pace * millis
    <= @clock.reading - before.clock.reading
    <= promised.fastest_pace * millis
}

// Its range has widened by at least as much as the slowest crystal would have made it.
pub spec fn Server.has_widened_since(self, before: Server) -> Bool {
  @clock.bounds.growth_from(before.clock.bounds) >= promised.least_widening * (@now - before.now)
}

pub fn Server.hear(edit self, replies: [Span], asked: Size) {
  spec is_deceived = is_ruled_out(replies, asked, old @now)
  spec is_still_misled = old @is_misled and votes_for(replies, old @now) == 0
  claim @is_misled == if @clock.is_synchronized() { is_deceived } else { is_still_misled }
  claim @clock == (old @clock).after_hearing(replies, asked)

  @clock.hear(replies, asked)
  true_votes = votes_for(replies, @now)
  if @clock.is_synchronized() {
    @is_misled = replies.size - true_votes >= majority_of(asked)
  } else if true_votes > 0 {
    @is_misled = false
  }
}

pub fn Server.jump_ahead(edit self, millis: Size) {
  claim @clock.stamp() == old @clock.stamp() + millis and @clock.bounds == old @clock.bounds

  @clock.jump_ahead(millis)
}

// Its clock never goes back past its last stamp, or the next filing would get an earlier one.
pub fn Server.set_clock(edit self) {
  claim @is_setting_of(old self)

  @clock.set(@last_stamp())
}

// It's that server with its clock set, and no other change.
pub spec fn Server.is_setting_of(self, before: Server) -> Bool {
  @clock.is_setting_of(before.clock, before.filings.last()?.stamp)
    and identical(self, Server { ..before, clock: @clock })
}

// With a majority, it reads the middle of the best range and has nothing to correct, unless its
// last stamp is later than that. Then it reads that stamp, and is still steering for the middle.
pub spec fn Server.is_set_if_synchronized(self) -> Bool {
  found = @clock.agreement else return true
  aim = found.best.middle()
  @clock.reading + @clock.correction == aim * 1_000_000
    and if @filings.last() is some(last) and last.stamp > aim {
      @clock.stamp() == last.stamp
    } else {
      @clock.stamp() == aim and @clock.speed_change() == 0
    }
}

pub fn Server.last_stamp(self) -> Int? { @filings.last()?.stamp }

pub fn Server.stamp_filing(edit self, number: Int) -> ignorable Filing {
  claim @filings.size == old @filings.size + 1 and @filings.last() == result
  claim result.arrived == @now
  claim result.stamp == @clock.stamp()
  claim result.first_range == @clock.possible()
  claim result.was_synchronized == @clock.is_synchronized()
  claim result.was_misled == @is_misled and result.number == number
  claim result.count == @clock.count
  claim @clock == old @clock

  filing = Filing {
    number,
    stamp: @clock.stamp(),
    first_range: @clock.possible(),
    was_synchronized: @clock.is_synchronized(),
    count: @clock.count,
    arrived: @now,
    was_misled: @is_misled,
  }

  @filings.push(filing)
  filing
}

// Reviews all its filings afresh, unless it's unsynchronized.
pub fn Server.review(edit self) {
  claim @is_review_of(old self)

  if not @clock.is_synchronized() {
    @review_record.skipped_count = @filings.size
    return
  }

  reviews = @filings.map(filing => review_of(filing.first_range, @clock.look_back(filing.count)))
  @review_record = @review_record.with_reviews(reviews, @is_misled)
}

// It's that server with new reviews in its record, and no other change. If that was unsynchronized,
// the record only says that all its filings were skipped.
pub spec fn Server.is_review_of(self, before: Server) -> Bool {
  (record, old_record) = (@review_record, before.review_record)
  self == Server { ..before, review_record: record }
    and if before.clock.is_synchronized() {
      @has_just_reviewed() and record.skipped_count == 0 and every i, note in record.notes {
        note.was_on_time_in_review
          == (old_record.notes.get(i)?.was_on_time_in_review == true
            or note.review.verdict() == :on_time)
      }
    } else {
      record == ReviewRecord { ..old_record, skipped_count: @filings.size }
    }
}

// Every filing's review is of its first range and a look back from now.
pub spec fn Server.has_just_reviewed(self) -> Bool {
  notes = @review_record.notes
  @review_record.was_misled == @is_misled
    and notes.size == @filings.size
    and every i, filing in @filings {
      notes[i].review == review_of(filing.first_range, @clock.look_back(filing.count))
    }
}

// It's synchronized with the true time, and its range is within this many milliseconds of it.
pub spec fn Server.knows_time_within(self, distance: Int) -> Bool {
  @clock.is_synchronized() and not @is_misled and @clock.possible().is_within(distance, @now)
}

// How far ahead of the true time its clock is, in milliseconds.
pub fn Server.error(self) -> Int { @clock.stamp() - @now }
