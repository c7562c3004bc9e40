// One of the court's servers, with its network link and the records that the console draws.
import ../rules/marzullo { votes_for }
import ../rules/server { BootOffset, Drift, Server }
import ../rules/span { Span }
import ./source { Condition, Source }

pub const poll_interval = 4000

pub table Office | label: Str | boot_offset: BootOffset | drift: Drift {
  civil          | "Civil"    | 700                     | 3
  criminal       | "Criminal" | -800                    | -4
  appeals        | "Appeals"  | 300                     | 1
}

// `replies` has an entry for every source, in order.
pub data Poll { at: Int, asked: Int, replies: List<Span?> }

pub fn Poll.heard(self) -> List<Span> { @replies.filter_map(reply => reply) }

// How a clock stood at some time, with its error and its possible range counted from the true time.
pub data Sample { at: Int, error: Int, possible: Span, is_synchronized: Bool }

// What a server made of a source at its last poll.
pub table Standing | label: Str {
  agrees           | "Agrees"
  rejected         | "Rejected"
  unconfirmed      | "Unconfirmed"
  silent           | "No reply"
  removed          | "Removed"
}

pub data Station {
  key office: Office,
  server: Server,
  last_poll: Poll,
  is_unplugged: Bool = false,
  history: List<Sample> = [],
}

pub fn Station.new(office: Office, now: Int) -> Station {
  Station {
    office,
    server: Server(now, office.boot_offset, office.drift),
    last_poll: Poll { at: now, asked: 0, replies: Source.all.map(_ => none) },
  }
}

// Asks every source that hasn't been removed. `conditions` has an entry for each source, in order.
pub fn Station.poll(edit self, conditions: [Condition]) {
  require conditions.size == Source.all.size

  // While most of the sources in use answer honestly, nothing that the rest do can mislead it, and
  // if it had been misled, it's put right.
  claim if 2 * conditions.count(it => it.is_truthful())
      > conditions.count(it => not it.is_removed) {
    @server.is_misled == (@is_unplugged and old @server.is_misled)
  }

  now = @server.now

  // Polls in the same interval share their jitter, so an extra one only shows what was changed.
  seed = now.floor_div(poll_interval) * Office.all.size + Int(@office)
  @last_poll = Poll {
    at: now,
    asked: conditions.count(condition => not condition.is_removed),
    replies: Source.all.map(source => {
      if @is_unplugged { none } else { source.reply(conditions[Int(source)], now, seed) }
    }),
  }

  if not @is_unplugged {
    proof truthful_sources_vote(conditions, @last_poll.replies, now)
  }

  prove if @is_unplugged { @last_poll.heard().is_empty() }
  prove @is_unplugged
    or conditions.count(it => it.is_truthful()) <= votes_for(@last_poll.heard(), now)
  @server.hear(@last_poll.heard(), @last_poll.asked)
}

pub fn Station.sample(self) -> Sample {
  Sample {
    at: @server.now,
    error: @server.error(),
    possible: @server.clock.possible().relative_to(@server.now),
    is_synchronized: @server.clock.is_synchronized(),
  }
}

pub fn Station.standing_of(self, source: Source, condition: Condition) -> Standing {
  if condition.is_removed { return :removed }
  reply = @last_poll.replies[Int(source)] else return :silent
  agreement = @server.clock.agreement else return :unconfirmed
  if reply.has(agreement.best.middle()) { :agrees } else { :rejected }
}

proof fn truthful_sources_vote(conditions: [Condition], replies: [Span?], now: Int) {
  require replies.size == conditions.size
  require every i, condition in conditions {
    if condition.is_truthful() { replies[i] is some(reply) and reply.has(now) }
  }

  claim conditions.count(it => it.is_truthful())
    <= replies.filter_map(reply => reply).count(reply => reply.has(now))

  if replies.size > 0 {
    truthful_sources_vote(conditions[..replies.size - 1], replies[..replies.size - 1], now)
  }
}
