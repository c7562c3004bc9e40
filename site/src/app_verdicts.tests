import test_tabs { css, wait }
import ./helpers { go_to, open_at, open_drill, percent_of, tally, true_time }

with test_tabs

test "filings are counted as they arrive" {
  tab = open_at("Calm night", -240_000)
  expect tally(tab) == "0 0 0 0"
  tab.click("Skip to the rush")
  expect tally(tab) == "6 0 0 0" and tab.count(css("#outcome")) == 0
  go_to(tab, 20_000)
  expect tally(tab) == "12 2 5 0"
  expect tab.texts(css("#verdicts .far"))[0] == "← 228 s to spare"
  expect tab.texts(css("#outcome"))
    == ["The night is over, with 2 too close to call and 0 miscalled."]
}

test "a conspiracy miscalls four filings, until it's wound back and broken up" {
  tab = open_at("Conspiracy", 20_000)
  expect tally(tab) == "8 1 10 4"
  tab.click("State v. Okafor: Late, miscalled")
  expect tab.has_text(css("dialog"), "That verdict is wrong.")
  tab.click("Close")

  // Removing the liars afterward changes no verdict.
  for time in [20_000, -5000] {
    expect tally(tab) == "8 1 10 4"
    go_to(tab, time)
    tab.click("Remove: Public pool")
    tab.click("Remove: National lab")
  }

  go_to(tab, 20_000)
  expect tally(tab) == "12 2 5 0"
  expect tab.has_text(css("#outcome"), "Had you done nothing: 1 too close to call and 4 miscalled.")
}

test "a repair in the middle of the rush mends the verdicts after it, and revises none" {
  tab = open_at("Conspiracy", -500)
  expect tally(tab) == "8 1 2 2"
  tab.click("Remove: Public pool")
  tab.click("Remove: National lab")
  go_to(tab, 20_000)
  expect tally(tab) == "9 3 7 2"
  expect tab.count("Reyes v. Bright Dairy: Late, miscalled") == 1
  expect tab.count("State v. Okafor: On time") == 1
}

test "removing one of three liars leaves the last second's filings uncertain" {
  tab = open_at("Conspiracy", -30_000)
  expect tab.texts(css("#server-civil dd"))[0] == "±0.161 s"
  tab.click("Remove: Public pool")
  expect tab.texts(css("#server-civil .status")) == ["Unsynchronized"]
  expect tab.texts(css("#server-civil dd"))[0] == "±0.780 s"
  go_to(tab, 20_000)
  expect tally(tab) == "8 7 4 0"
  tab.click("Hale v. Meridian Bank: Uncertain")
  expect tab.texts(css("dialog dd"))
    == ["00:00:01.203", "23:59:59.940", "23:59:59.628", "00:00:01.632"]
}

test "removing a second liar later sets the widened range afresh" {
  tab = open_at("Conspiracy", -30_000)
  tab.click("Remove: Public pool")
  go_to(tab, -20_000)
  tab.click("Remove: State network")
  expect tab.texts(css("#server-civil .status")) == ["Synchronized"]
  expect tab.texts(css("#server-civil dd"))[0] == "±0.120 s"
  go_to(tab, 20_000)
  expect tally(tab) == "12 2 5 0"
}

test "a misled server that's unplugged doesn't hear the vote split, and still miscalls" {
  tab = open_at("Conspiracy", -31_000)
  tab.click("Unplug: Civil")
  go_to(tab, -30_000)
  tab.click("Remove: Public pool")
  go_to(tab, 20_000)
  expect tally(tab) == "8 5 6 2"
  expect tab.texts(css("#verdicts .filing.miscalled .title"))
    == ["✕ Reyes v. Bright Dairy", "✕ Hale v. Meridian Bank"]
}

test "the two sources that are left in a blackout widen a range across midnight" {
  tab = open_at("Blackout", 20_000)
  tab.click("Iyer v. Stonebridge: Uncertain")
  expect tab.texts(css("dialog dd"))[2..] == ["23:59:59.991", "00:00:02.706"]
}

test "a receipt gives a filing's times, and draws them" {
  tab = open_at("Blackout", 0)
  tab.click("State v. Okafor: Uncertain")

  // The radio last widened Criminal's range to -296 ms 207.62 s earlier, and to +298 ms 199.62 s
  // earlier. Since then the two ends have moved by -8.98 and +0.98 ms a second.
  expect tab.texts(css("dialog dd"))
    == ["23:59:58.785", "23:59:59.620", "23:59:57.459", "00:00:00.114"]
  expect tab.is_visible("Filing 12, taken by Criminal while unsynchronized")
  expect tab.is_visible("Too close to call: it was anywhere from 2.541 s early to 0.114 s late.")
  expect percent_of(tab, "dialog .range", "left") == 1.135
  expect percent_of(tab, "dialog .range", "width") == 51.057
  expect percent_of(tab, "dialog .arrival", "left") == 42.692
}

test "a stamp after midnight doesn't make a filing late, and its receipt says why" {
  tab = open_at("Runaway clock", 0)
  tab.click("State v. Okafor: On time")
  expect tab.texts(css("dialog dd"))
    == ["00:00:00.155", "23:59:59.620", "23:59:59.395", "23:59:59.852"]
  expect tab.texts(css("dialog .overshoot"))
    == ["The stamp is 0.303 s ahead of the range, and the range decides."]
  tab.click("Close")
  tab.click("Hale v. Meridian Bank: Uncertain")
  expect tab.is_visible("Filing 13, taken by Civil") and tab.count(css("dialog .overshoot")) == 0
}

test "a receipt still says that its stamp was behind the range, once the clock has caught up" {
  tab = open_at("Calm night", -240_000)
  tab.click("File now: Criminal")
  go_to(tab, -30_000)
  tab.click("Your filing: On time")
  expect tab.texts(css("dialog .overshoot"))
    == ["The stamp is 0.600 s behind the range, and the range decides."]
}

test "your own filing gets the stamp that its server shows" {
  (time, verdict) = each((-1000, "On time"), (0, "Uncertain"), (1000, "Late"))
  tab = open_at("Calm night", time)
  tab.click("File now: Appeals")
  expect tab.is_visible("Appeals stamped it {tab.texts(css(".reading"))[2]}. {verdict}.")
  tab.click("File now: Appeals")
  expect tab.count("Your filing: {verdict}") == 2
}

test "the night waits while a receipt is open" {
  tab = open_drill("Calm night")
  tab.click("Play")
  tab.click("State v. Dunmore: On time")
  opened_at = true_time(tab)
  wait(2s)
  expect true_time(tab) == opened_at
  tab.press("escape")
  wait(1s)
  expect true_time(tab) > opened_at
}

test "each lane has its verdict's color, and a distant filing gives its least lateness" {
  tab = open_at("Blackout", 20_000)
  expect ["on_time", "uncertain", "late"].map(name => tab.count(css(".filing .called-{name}")))
    == [8, 9, 2]
  expect tab.texts(css("#verdicts .after")) == ["7 s over →"]
}

test "a filing's range shows that it runs off the axis, in its lane and on its receipt" {
  tab = open_at("Blackout", 20_000)
  expect tab.texts(css(".filing:has(.runs-before) .title")) == ["Quill Press v. Ames"]
  expect tab.texts(css(".filing:has(.runs-after) .title"))
    == ["Iyer v. Stonebridge", "In re Juniper Trust"]
  tab.click("Iyer v. Stonebridge: Uncertain")
  expect tab.count(css("dialog .runs-after")) == 1
}
