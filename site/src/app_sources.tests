import test_tabs { BrowserTab, css, role }
import ./helpers { go_to, open_at, open_drill, percent_of }

with test_tabs

fn standings(tab: BrowserTab) -> Text { tab.texts(css(".standing")).join(", ") }

fn finding(tab: BrowserTab) -> Text { tab.texts(css("#finding"))[0] }

// Reads a bar back as milliseconds from the true time, on a track that's four seconds wide.
fn ends_of(tab: BrowserTab, bar: Str) -> (F64, F64) {
  left = percent_of(tab, bar, "left") * 40.0 - 2000.0
  (left.round(), (left + percent_of(tab, bar, "width") * 40.0).round())
}

test "two liars are rejected, and a third turns the vote" {
  tab = open_drill("One liar")
  expect standings(tab) == "Rejected, Agrees, Agrees, Agrees, Agrees"
  tab.click("Lie: National lab")
  expect finding(tab) == "3 of 5 sources agree, and Civil is steering for that range."
  tab.click("Lie: Public pool")
  expect standings(tab) == "Agrees, Agrees, Rejected, Rejected, Agrees"
  expect finding(tab) == "3 of 5 sources agree. The result is false, and Civil has no way to tell."
  tab.click("Lie: Public pool")
  expect standings(tab) == "Rejected, Rejected, Agrees, Agrees, Agrees"
}

test "a bar follows its handle, and lag stretches it" {
  tab = open_drill("Calm night")
  (from, to) = ends_of(tab, "#source-gps .reply")
  expect from < 0.0 < to and to - from == 240.0
  tab.type("Size of lie: Roof GPS", "-650")
  expect ends_of(tab, "#source-gps .reply") == (from - 650.0, to - 650.0)
  expect tab.attribute("Lie: Roof GPS", "aria-pressed") == "true"
  tab.click("Lie: Roof GPS")
  tab.click("Lag: Roof GPS")
  expect ends_of(tab, "#source-gps .reply") == (from - 900.0, to + 300.0)
}

test "the result and the votes are drawn from the bars above them" {
  tab = open_drill("Slow network")
  bars = ["gps", "lab", "state", "radio", "pool"].map(name => ends_of(tab, "#source-{name} .reply"))
  (starts, ends) = (bars.map(bar => bar.0).sorted(), bars.map(bar => bar.1).sorted())
  expect ends_of(tab, "#result .best") == (starts[4], ends[0])
  expect ends_of(tab, "#result .possible") == (starts[2], ends[2])
  expect (tab.count(css("#votes .step")), tab.count(css("#votes .majority"))) == (9, 5)
  expect percent_of(tab, "#votes .step:nth-child(4)", "height") == 80.0
  expect ends_of(tab, "#votes .step:nth-child(4)") == (starts[3], starts[4])
  expect percent_of(tab, "#votes .needed", "bottom") == 60.0
}

test "a split vote outlines the range that the poll left, with nothing to steer for" {
  tab = open_at("Conspiracy", -30_000)
  expect tab.count(css("#result .best")) == 1
  tab.click("Remove: Public pool")
  expect ends_of(tab, "#result .possible") == (-208.0, 1351.0)
  expect tab.count(css("#result .best")) == 0

  // Like the bars above it, the outline stays as it was until the next poll.
  go_to(tab, -28_100)
  expect ends_of(tab, "#result .possible") == (-208.0, 1351.0)
}

test "a poll with no replies outlines the range that the server already had" {
  tab = open_drill("Calm night")
  (from, to) = ends_of(tab, "#result .possible")
  tab.click("Unplug: Civil")
  expect ends_of(tab, "#result .possible") == (from, to)

  // Civil's crystal gains 3 ms a second, so the ends move by -2.015 and +8.015 ms a second.
  go_to(tab, -80_000)
  expect ends_of(tab, "#result .possible") == (from - 202.0, to + 802.0)
}

test "a small lie passes for agreement, and the page says so" {
  tab = open_drill("Calm night")
  tab.type("Size of lie: Roof GPS", "200")
  expect finding(tab).starts_with("5 of 5 sources agree. A lie is pulling Civil off course")
}

test "an honest source that a small lie edges out of the best range is only unconfirmed" {
  tab = open_at("Calm night", -30_000)
  tab.type("Size of lie: National lab", "-300")
  expect standings(tab) == "Unconfirmed, Agrees, Agrees, Agrees, Agrees"
}

test "two liars who win a tie get no honest source rejected" {
  tab = open_at("Calm night", -30_000)
  tab.type("Size of lie: State network", "-450")
  tab.type("Size of lie: Longwave radio", "-450")
  expect standings(tab) == "Unconfirmed, Unconfirmed, Agrees, Agrees, Agrees"
  tab.click(role(:button, "Appeals"))
  expect standings(tab) == "Agrees, Agrees, Rejected, Rejected, Agrees"
}

test "removing dead sources brings back a majority, and restoring one loses it" {
  tab = open_drill("Blackout")
  expect standings(tab) == "Unconfirmed, No reply, No reply, Unconfirmed, No reply"
  tab.click("Remove: Public pool")
  tab.click("Remove: State network")
  expect standings(tab) == "Agrees, No reply, Removed, Agrees, Removed"
  expect tab.is_visible("2 needed") and tab.is_disabled("Vanish: Public pool")
  tab.click("Restore: Public pool")
  expect finding(tab).starts_with("No majority agrees")
  tab.click("Vanish: Public pool")
  expect finding(tab).starts_with("3 of 4 sources agree")
}

test "every source can be removed" {
  tab = open_drill("Calm night")
  tab.click(role(:button, "Appeals"))
  for name in ["Roof GPS", "National lab", "State network", "Longwave radio"] {
    tab.click("Remove: {name}")
  }

  expect finding(tab).starts_with("One source is left")
  tab.click("Remove: Public pool")
  expect finding(tab).starts_with("Every source has been removed, so Appeals is unsynchronized")
}

test "a fault outlasts a rewind and a look at another drill, but not starting over" {
  tab = open_drill("Calm night")
  tab.click("Vanish: Roof GPS")
  tab.click("Back 10 seconds")
  expect standings(tab).starts_with("Agrees")
  go_to(tab, -100_000)
  tab.click("One liar")
  expect standings(tab).starts_with("Rejected")
  tab.click("Calm night")
  tab.click("Calm night")
  expect standings(tab).starts_with("No reply")
  tab.click("Start this drill over")
  expect standings(tab).starts_with("Agrees")
}

test "a handle stays under the mouse while the night plays" {
  tab = open_drill("Calm night")
  tab.resize(1366, 900)
  tab.click("Play")
  track = css("#source-gps .track")
  width = tab.bounding_box(track).width
  tab.point_at(track, width / 2.0, 20.0)
  tab.pointer_down()
  tab.point_at(track, width / 4.0, 20.0)
  tab.pointer_up()
  expect tab.value("Size of lie: Roof GPS") == "-1000" and standings(tab).starts_with("Rejected")
}

test "a bar or an outline shows which of its ends run off the axis" {
  tab = open_drill("Blackout")
  expect tab.count(css("#sources .runs-before, #sources .runs-after")) == 0
  go_to(tab, 20_000)
  expect (tab.count(css("#result .runs-before")), tab.count(css("#result .runs-after"))) == (0, 1)
  tab.click("Lag: Longwave radio")
  tab.type("Size of lie: Longwave radio", "-1500")
  for lane in ["#source-radio", "#votes", "#result"] {
    expect tab.count(css("{lane} .runs-before")) == 1
  }

  expect tab.count(css("#source-radio .runs-after, #source-gps .runs-before")) == 0
}
