const second = 1_000_000
const around_zero = [Span(-100, 100), Span(-100, 100), Span(-100, 100)]

test "a clock that's a second ahead runs 5% slow for twenty seconds" {
  var clock = ServerClock(1000, 2000)
  clock.hear(around_zero, 3)
  expect (clock.stamp(), clock.speed_change()) == (1000, -50)
  clock.tick(10 * second)
  expect clock.stamp() == 10_500
  clock.tick(15 * second)
  expect (clock.stamp(), clock.speed_change()) == (25_000, 0)
}

test "a small gap is spread over four seconds" {
  var clock = ServerClock(-40, 2000)
  clock.hear(around_zero, 3)
  clock.tick(2 * second)
  expect (clock.stamp(), clock.speed_change()) == (1980, 10)
}

test "without a majority the uncertainty grows by 5 ms a second, until one returns" {
  var clock = ServerClock(0, 2000)
  expect not clock.is_synchronized()
  clock.hear(around_zero, 3)
  clock.hear([Span(-1, 1)], 3)
  clock.tick(60 * second)
  expect (clock.is_synchronized(), clock.uncertainty()) == (false, 400)
  expect clock.possible() == Span(59_600, 60_400)
  clock.hear([Span(59_990, 60_010)], 1)
  expect (clock.is_synchronized(), clock.uncertainty()) == (true, 10)
}

test "a split vote widens the range just enough for every reply, and never narrows it" {
  (replies, range) = each<(List<Span>, Span)>(
    ([], Span(-100, 100)),
    ([Span(-5, 5)], Span(-100, 100)),
    ([Span(90, 130)], Span(-100, 130)),
    ([Span(700, 900), Span(-400, -300), Span(600, 800)], Span(-400, 900)),
  )
  var clock = ServerClock(0, 2000)
  clock.hear(around_zero, 3)
  clock.hear(replies, 4)
  expect (clock.is_synchronized(), clock.possible()) == (false, range)
}

test "a split vote doesn't steer the clock, which finishes the correction that it had" {
  var clock = ServerClock(1000, 2000)
  clock.hear(around_zero, 3)
  clock.hear([Span(5000, 5100), Span(7000, 7100)], 2)
  clock.tick(25 * second)
  expect (clock.stamp(), clock.speed_change()) == (25_000, 0)
}

test "the possible range is rounded outward" {
  var clock = ServerClock(-10, 0)
  clock.tick(1000)
  expect clock.possible() == Span(-10, -8)
}

test "two ticks do what one long one does" (offset: i16, first: u32, then: u32) {
  var twice = ServerClock(offset, 40_000)
  twice.hear(around_zero, 3)
  var once = copy twice
  twice.tick(first)
  twice.tick(then)
  once.tick(Int(first) + then)
  expect once == twice
}

test "a look back spreads by 5 ms a second each way, and is rounded outward only at the end" {
  var clock = ServerClock(0, 2000)
  clock.tick(20 * second)
  clock.hear(around_zero, 3)
  expect clock.look_back(20 * second) == Span(-100, 100)
  expect clock.look_back(0) == Span(-20_200, -19_800)

  // The bounds are now -99.5025 to 100.5025 ms, and go back by 0.5025 and 0.4975 ms.
  clock.tick(500)
  expect clock.look_back(20 * second) == Span(-101, 101)

  // From the rounded bounds, -100 to 101 ms, this would end at 101.
  clock.hear(around_zero, 3)
  clock.tick(100)
  expect clock.look_back(20 * second) == Span(-101, 100)
}

test "a look back counts neither a correction nor a jump" {
  var clock = ServerClock(1000, 2000)
  clock.hear(around_zero, 3)
  clock.tick(10 * second)
  clock.jump_ahead(1000)
  expect clock.look_back(0) == Span(-200, 200)
}

test "a clock that's set goes straight to the middle of the best range, from either side" {
  var clock = ServerClock(each(-1000, 1000), 2000)
  clock.hear([Span(-100, 100), Span(20, 60), Span(-100, 100)], 3)
  clock.set(each<Int?>(none, -5000, 40))
  expect (clock.stamp(), clock.speed_change(), clock.possible()) == (40, 0, Span(-100, 100))
  clock.tick(10 * second)
  expect clock.stamp() == 10_040
}

test "a clock that's stopped at a floor corrects the rest gently" {
  var clock = ServerClock(1000, 2000)
  clock.hear(around_zero, 3)
  clock.set(40)
  expect (clock.stamp(), clock.speed_change()) == (40, -10)
  clock.tick(5 * second)
  expect (clock.stamp(), clock.speed_change()) == (5000, 0)
}

test "a clock with no majority isn't set, and finishes the correction that it had" {
  var clock = ServerClock(1000, 2000)
  clock.hear(around_zero, 3)
  clock.hear([], 3)
  clock.set(none)
  expect (clock.stamp(), clock.speed_change()) == (1000, -50)
  clock.tick(25 * second)
  expect (clock.stamp(), clock.speed_change()) == (25_000, 0)
}
