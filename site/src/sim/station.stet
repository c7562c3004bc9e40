// One of the court's servers, with its network link and the records that the console draws.
import ../rules/marzullo { votes_for }
import ../rules/promised
import ../rules/server { BootOffset, Drift, Server }
import ../rules/span { Span }
import ./source {
  Condition, Source, are_mostly_honest, are_mostly_lying, count_honest, count_in_use, count_lying,
}

pub const poll_interval = 4000

pub table Office | label: Str | boot_offset: BootOffset | drift: Drift {
  civil          | "Civil"    | 700                     | 3
  criminal       | "Criminal" | -800                    | -4
  appeals        | "Appeals"  | 300                     | 1
}

// `replies` has an entry for every source, in order.
pub data Poll { at: Int, asked: Int, replies: List<Span?> }

pub fn Poll.heard(self) -> List<Span> {
  claim every time: Int { votes_for(result, time) == votes_among(@replies, time) }
  claim every time: Int {
    result.size - votes_for(result, time) == votes_against(@replies, time)
  }

  @replies.filter_map(reply => reply)
}

pub spec fn Poll.has_majority(self) -> Bool {
  any time: Int { 2 * votes_among(@replies, time) > @asked }
}

pub spec fn votes_among(replies: [Span?], time: Int) -> Int {
  replies.count(reply => reply is some(range) and range.has(time))
}

pub spec fn votes_against(replies: [Span?], time: Int) -> Int {
  replies.count(reply => reply is some(range) and not range.has(time))
}

// How a clock stood at some time, with its error and its possible range counted from the true time.
pub data Sample { at: Int, error: Int, possible: Span, is_synchronized: Bool }

// What a server made of a source at its last poll.
pub table Standing | label: Str {
  agrees           | "Agrees"
  rejected         | "Rejected"
  unconfirmed      | "Unconfirmed"
  silent           | "No reply"
  removed          | "Removed"
}

pub data Station {
  key office: Office,
  server: Server,
  last_poll: Poll,
  // The range that its last poll left it with, which the console outlines.
  outlined: Span,
  is_unplugged: Bool = false,
  history: List<Sample> = [],
}

pub fn Station.new(office: Office, now: Int) -> Station {
  server = Server(now, office.boot_offset, office.drift)
  Station {
    office,
    server,
    last_poll: Poll { at: now, asked: 0, replies: Source.all.map(_ => none) },
    outlined: server.clock.possible(),
  }
}

// Asks every source that hasn't been removed. `conditions` has an entry for each source, in order.
pub fn Station.poll(edit self, conditions: [Condition]) {
  require conditions.size == Source.all.size

  // It hears what each source says now, or nothing if it's unplugged.
  claim @last_poll.at == @server.now and @is_up_to_date(conditions)

  // It's synchronized exactly when more than half of the sources in use agree.
  claim @server.clock.is_synchronized() == (any time: Int {
    2 * votes_among(@last_poll.replies, time) > count_in_use(conditions)
  })

  // Those that still answer can't become a majority just because the others have vanished.
  claim if @is_unplugged or 2 * conditions.count(it => it.answers()) <= count_in_use(conditions) {
    not @server.clock.is_synchronized()
  }

  // Its clock hears those replies, and nothing else changes.
  claim @server.clock == (old @server.clock).after_hearing(@last_poll.heard(), @last_poll.asked)
  claim @server.clock.reading == old @server.clock.reading
  claim @server.now == old @server.now and @server.filings == old @server.filings
  claim @office == old @office and @is_unplugged == old @is_unplugged
  claim @outlined == @server.clock.possible()

  // While most of the sources in use answer honestly, nothing that the rest do can mislead it or
  // make it vaguer than an honest reply. If it had been misled, it's put right.
  claim every spread: Int {
    if not @is_unplugged and are_mostly_honest(conditions, spread) {
      @server.knows_time_within(spread)
    }
  }

  claim if @server.clock.is_synchronized() and @server.is_misled { are_mostly_lying(conditions) }

  // Without a majority it's never newly misled, and is put right by any reply with the true time.
  claim if not @server.clock.is_synchronized() {
    @server.is_misled
      == (old @server.is_misled and votes_among(@last_poll.replies, @server.now) == 0)
  }

  now = @server.now

  // Polls in the same interval share their jitter, so an extra one only shows what was changed.
  seed = now.floor_div(poll_interval) * Office.all.size + Int(@office)
  @last_poll = Poll {
    at: now,
    asked: conditions.count(condition => not condition.is_removed),
    replies: Source.all.map(source => {
      if @is_unplugged { none } else { source.reply(conditions[Int(source)], now, seed) }
    }),
  }

  @server.hear(@last_poll.heard(), @last_poll.asked)
  @outlined = @server.clock.possible()

  prove if not @is_unplugged {
    votes_against(@last_poll.replies, now) <= count_lying(conditions)
  } by {
    only_liars_deny(conditions, @last_poll.replies, now)
  }

  // An honest source that it hears votes for the true time.
  prove if @hears_the_truth(conditions) { votes_among(@last_poll.replies, now) > 0 } by {
    honest_sources_decide(conditions, @last_poll.replies, now, promised.lagging_spread, now)
  }

  // Only the sources that answer can vote.
  prove every time: Int {
    votes_among(@last_poll.replies, time)
      <= if @is_unplugged { 0 } else { conditions.count(it => it.answers()) }
  }

  spec range = @server.clock.possible()
  prove every spread: Int {
    if not @is_unplugged and are_mostly_honest(conditions, spread) {
      @server.knows_time_within(spread)
    }
  } by {
    honest_sources_decide(conditions, @last_poll.replies, now, spread, range.earliest)
    honest_sources_decide(conditions, @last_poll.replies, now, spread, range.latest)
  }
}

// The station that `poll` would leave. This is for the claims of the code that polls it.
pub fn Station.after_poll(self, conditions: [Condition]) -> Station {
  require conditions.size == Source.all.size

  var station = copy self
  station.poll(conditions)
  station
}

// It's that station with its server's clock set, and no other change.
pub spec fn Station.is_setting_of(self, before: Station) -> Bool {
  @server.is_setting_of(before.server) and identical(self, Station { ..before, server: @server })
}

// What a poll under these conditions leaves true of it, for as long as they last.
pub spec fn Station.is_up_to_date(self, conditions: [Condition]) -> Bool {
  @has_replies_from(conditions)
    and @server.clock.is_synchronized() == @last_poll.has_majority()
    and (if @server.clock.is_synchronized() and @server.is_misled { are_mostly_lying(conditions) })
    and (if @hears_the_truth(conditions) and @server.is_misled { are_mostly_lying(conditions) })
    and (@server.is_misled or @outlined.has(@last_poll.at))
    and every spread: Int {
      if not @is_unplugged and are_mostly_honest(conditions, spread) { @is_guided_within(spread) }
    }
}

// It's plugged in, and at least one source in use answers honestly.
pub spec fn Station.hears_the_truth(self, conditions: [Condition]) -> Bool {
  not @is_unplugged and conditions.any(it => it.is_truthful())
}

// Since a poll that left its range within `spread` of the true time, the crystal's drift and
// tolerance have taken each end only a little further from it.
pub spec fn Station.is_guided_within(self, spread: Int) -> Bool {
  nanos = spread * 1_000_000 + (@server.now - @last_poll.at) * promised.most_straying
  @server.clock.is_synchronized()
    and not @server.is_misled
    and @server.clock.bounds.is_within(nanos, @server.now * 1_000_000)
}

// Its last poll asked just the sources in use, and has a reply from each that fits its condition.
pub spec fn Station.has_replies_from(self, conditions: [Condition]) -> Bool {
  @last_poll.asked == count_in_use(conditions)
    and @last_poll.replies.size == conditions.size
    and every i, reply in @last_poll.replies {
      if @is_unplugged { reply is none } else { conditions[i].could_give(reply, @last_poll.at) }
    }
}

pub fn Station.sample(self) -> Sample {
  Sample {
    at: @server.now,
    error: @server.error(),
    possible: @server.clock.possible().relative_to(@server.now),
    is_synchronized: @server.clock.is_synchronized(),
  }
}

pub fn Station.standing_of(self, source: Source, condition: Condition) -> Standing {
  // A source is rejected just when a majority was found, and its reply misses the outlined range.
  claim (result == :rejected)
    == (not condition.is_removed
      and @server.clock.is_synchronized()
      and @last_poll.replies[Int(source)] is some(range)
      and not range.overlaps(@outlined))

  if condition.is_removed { return :removed }
  reply = @last_poll.replies[Int(source)] else return :silent
  agreement = @server.clock.agreement else return :unconfirmed
  if not reply.overlaps(@outlined) { return :rejected }
  if reply.has(agreement.best.middle()) { :agrees } else { :unconfirmed }
}

// Every honest source votes for the true time, and against any that's beyond its reply's spread.
proof fn honest_sources_decide(
  conditions: [Condition],
  replies: [Span?],
  now: Int,
  spread: Int,
  time: Int,
) {
  require replies.size == conditions.size
  require every i, reply in replies { conditions[i].could_give(reply, now) }

  claim count_honest(conditions, spread) <= votes_among(replies, now)
  claim count_honest(conditions, spread) + count_lying(conditions) <= count_in_use(conditions)
  claim if time < now - spread or time > now + spread {
    count_honest(conditions, spread) <= votes_against(replies, time)
  }

  if replies.size > 0 {
    last = replies.size - 1
    honest_sources_decide(conditions[..last], replies[..last], now, spread, time)
  }
}

// Only a liar votes against the true time.
proof fn only_liars_deny(conditions: [Condition], replies: [Span?], now: Int) {
  require replies.size == conditions.size
  require every i, reply in replies { conditions[i].could_give(reply, now) }

  claim votes_against(replies, now) <= count_lying(conditions)

  if replies.size > 0 {
    last = replies.size - 1
    only_liars_deny(conditions[..last], replies[..last], now)
  }
}
