// A range of times that includes both of its ends. Times count from midnight, so the evening's are
// negative. They're in milliseconds everywhere but inside a server's clock.
pub data Span { earliest: Int, latest: Int } where earliest <= latest

pub fn Span.new(earliest: Int, latest: Int) -> Span {
  require earliest <= latest

  Span { earliest, latest }
}

pub fn Span.has(self, time: Int) -> Bool { @earliest <= time <= @latest }

pub fn Span.overlaps(self, other: Span) -> Bool {
  claim result == (any time: Int { @has(time) and other.has(time) })

  @earliest <= other.latest and other.earliest <= @latest
}

pub spec fn Span.covers(self, other: Span) -> Bool {
  @earliest <= other.earliest and other.latest <= @latest
}

pub fn Span.widened_to(self, other: Span) -> Span {
  Span(min(@earliest, other.earliest), max(@latest, other.latest))
}

pub fn Span.narrowed_to(self, other: Span) -> Span {
  require @overlaps(other)

  Span(max(@earliest, other.earliest), min(@latest, other.latest))
}

pub spec fn Span.is_within(self, distance: Int, time: Int) -> Bool {
  time - distance <= @earliest and @latest <= time + distance
}

pub fn Span.width(self) -> Int { @latest - @earliest }

pub spec fn Span.growth_from(self, before: Span) -> Int {
  (@latest - @earliest) - (before.latest - before.earliest)
}

pub fn Span.middle(self) -> Int {
  claim @has(result)

  @earliest + @width() / 2
}

// How far a time is after this range, or before it if the result is negative.
pub fn Span.overshoot(self, time: Int) -> Int {
  claim (result == 0) == @has(time)
  claim if time > @latest { result == time - @latest }
  claim if time < @earliest { result == time - @earliest }

  time - time.clamp(@earliest, @latest)
}

// The same range, counted from `origin`.
pub fn Span.relative_to(self, origin: Int) -> Span { Span(@earliest - origin, @latest - origin) }
