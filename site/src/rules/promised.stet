// The figures that the claims promise, and how each one comes about. Only claims and proofs use
// them. They're written out, and never worked out from the code's constants, so that a change to
// the drift, the slew, a margin or the lag has to be proved against them. For the same reason, a
// claim writes the nanoseconds in a millisecond as 1_000_000.

// The milliseconds between one regular poll and the next.
pub const poll_gap = 4000

// The least and the most nanoseconds that a clock allows to have truly passed for each microsecond
// that its crystal counts, since its tolerance is 5 parts in a thousand.
pub const shortest_count = 995
pub const longest_count = 1005

// The rest of a clock's figures are in nanoseconds for each true millisecond. In that time, a drift
// of up to 4 parts in a thousand has its crystal count from 996 to 1004 microseconds.

// How far its reading moves. A slew of up to 5% makes that from 996 × 950 = 946_200 to
// 1004 × 1050 = 1_054_200, and these are rounded outward.
pub const slowest_pace = 946_000
pub const fastest_pace = 1_055_000

// How much its range widens between polls, at the least: 996 × (1005 − 995).
pub const least_widening = 9960

// How far an end of its range strays from the true time between polls, at the most. That's
// 1004 × 1005 − 1_000_000 = 9020, rounded up.
pub const most_straying = 10_000

// How many milliseconds a reply can spread to either side of the time that its source claims. The
// widest margin is 300, and jitter adds a third of that. Lag adds the 900 of its slower half.
pub const prompt_spread = 400
pub const lagging_spread = 1300

// How many milliseconds from midnight a filing can be left uncertain, given an honest majority with
// that spread. Its range is within the spread at a poll, and strays by up to 40 before the next.
pub const prompt_doubt = 440
pub const lagging_doubt = 1340
