// Marzullo's algorithm. Each source replies with a range that it says holds the true time, and so
// votes for every time in that range.
import ./edges { ended_before, sorted_ends, sorted_starts, started_by, starts_come_first }
import ./span { Span }

pub data Agreement {
  // The range on which the most sources agree. A server steers toward it.
  best: Span,
  votes: Int,
  // From the first to the last time that no majority rules out. Filings are judged by this and not
  // by `best`, since one liar who overlaps the edge of the honest replies can pull `best` off the
  // true time.
  possible: Span,
}

pub fn votes_for(replies: [Span], time: Int) -> Int { replies.count(reply => reply.has(time)) }

// Whether more than half of those asked reply that it isn't this time. A silent source doesn't.
pub spec fn is_ruled_out(replies: [Span], asked: Int, time: Int) -> Bool {
  2 * (replies.size - votes_for(replies, time)) > asked
}

// The fewest sources that are more than half of those asked.
pub fn majority_of(asked: Size) -> Int {
  claim 2 * result > asked >= 2 * (result - 1)

  asked / 2 + 1
}

// Finds where the replies agree, or none if no majority does. `asked` counts silent sources too, so
// that a liar can't become a majority just because the others have vanished. Of two ranges that tie
// for the most votes, the earlier is the best.
pub fn find_agreement(replies: [Span], asked: Size) -> Agreement? {
  require replies.size <= asked

  claim if result is none {
    every time: Int { 2 * votes_for(replies, time) <= asked }
  }

  claim if result is some(found) { 2 * found.votes > asked and is_backed(found, replies, asked) }
  claim if result is some(found) {
    every time: Int { votes_for(replies, time) <= found.votes }
  }

  // Whatever the true time is, a lying minority can't push it out of the possible range.
  claim if result is some(found) {
    every time: Int {
      is_ruled_out(replies, asked, time) or found.possible.has(time)
    }
  }

  majority = majority_of(asked)
  if replies.size < majority { return none }

  // A time with this many votes has less than a majority against it.
  needed = replies.size - majority + 1
  starts = sorted_starts(replies)
  ends = sorted_ends(replies)
  prove every time: Int {
    votes_for(replies, time) == started_by(replies, time) - ended_before(replies, time)
  }

  // Sweep from early to late, counting the ranges that have started and not yet ended.
  var agreement: Agreement? = none, closed = 0
  for index, start in starts {
    invariant 0 <= closed <= index
    invariant index == 0 or closed <= ended_before(replies, starts[index - 1])

    // What has been found so far really has its votes.
    invariant if agreement is some(found) { is_backed(found, replies, asked) }
    invariant every time: Int {
      if started_by(replies, time) <= index and votes_for(replies, time) >= needed {
        agreement is some(found)
          and found.possible.has(time)
          and votes_for(replies, time) <= found.votes
      }
    }

    invariant if agreement is some(found) {
      index > 0 and found.possible.earliest <= starts[index - 1]
    }

    prove start <= ends[index] by { starts_come_first(replies, start) }
    while ends[closed] < start {
      invariant 0 <= closed <= ended_before(replies, start)

      closed += 1
    }

    votes = index + 1 - closed
    if votes < needed { continue }

    // Times stay possible until all but `needed - 1` of the ranges so far have ended.
    here = Agreement {
      best: Span(start, ends[closed]),
      votes,
      possible: Span(start, ends[index + 1 - needed]),
    }

    agreement = if agreement is some(earlier) { earlier.joined_with(here) } else { here }
  }

  if (try agreement).votes >= majority { agreement } else { none }
}

fn Agreement.joined_with(self, later: Agreement) -> Agreement {
  winner = if later.votes > @votes { later } else { self }
  Agreement { ..winner, possible: Span(@possible.earliest, later.possible.latest) }
}

// The best range has all the votes that it says, and neither end of the possible range is ruled
// out, so that it's no wider than it has to be.
pub spec fn is_backed(found: Agreement, replies: [Span], asked: Int) -> Bool {
  (every time: Int {
    if found.best.has(time) { votes_for(replies, time) >= found.votes }
  })
    and not is_ruled_out(replies, asked, found.possible.earliest)
    and not is_ruled_out(replies, asked, found.possible.latest)
}
