// The sorted edges that Marzullo's algorithm sweeps over. Their claims say that an edge's position
// in its list tells how many ranges have started or ended by then.
import ./span { Span }

pub fn sorted_starts(spans: [Span]) -> List<Int> {
  claim result.size == spans.size
  claim every time: Int {
    every i, start in result { (start <= time) == (i < started_by(spans, time)) }
  }

  starts = spans.map(span => span.earliest).sorted()
  prove every time: Int {
    every i, start in starts { (start <= time) == (i < started_by(spans, time)) }
  } by {
    earlier_times_lead(starts, time + 1)
  }

  starts
}

pub fn sorted_ends(spans: [Span]) -> List<Int> {
  claim result.size == spans.size
  claim every time: Int {
    every i, end in result { (end < time) == (i < ended_before(spans, time)) }
  }

  ends = spans.map(span => span.latest).sorted()
  prove every time: Int {
    every i, end in ends { (end < time) == (i < ended_before(spans, time)) }
  } by {
    earlier_times_lead(ends, time)
  }

  ends
}

pub spec fn started_by(spans: [Span], time: Int) -> Int {
  spans.count(span => span.earliest <= time)
}

pub spec fn ended_before(spans: [Span], time: Int) -> Int {
  spans.count(span => span.latest < time)
}

pub proof fn starts_come_first(spans: [Span], time: Int) {
  claim ended_before(spans, time) <= started_by(spans, time - 1)

  if spans.size > 0 { starts_come_first(spans[1..], time) }
}

// In a sorted list, the times before a limit are just the first so many.
proof fn earlier_times_lead(times: [Int], limit: Int) {
  require every j in 0..times.size {
    every i in 0..j { times[i] <= times[j] }
  }

  claim every i, time in times { (time < limit) == (i < times.count(other => other < limit)) }

  if times.size > 0 { earlier_times_lead(times[..times.size - 1], limit) }
}
