import test_tabs { css }
import ./helpers { click_for_notice, go_to, open_at, open_drill, percent_of, repair, tally }

with test_tabs

test "a review says who was skipped and what differs, and its verdicts stand" {
  tab = open_at("Blackout", 20_000)
  expect click_for_notice(tab, "Review verdicts")
    == "Review: no verdict differs from its first. Skipped as unsynchronized: Civil, Criminal, Appeals."
  repair(tab)
  expect tally(tab) == "8 9 2 0" and tab.count("Nakamura v. Fenwick: Uncertain") == 1
  expect click_for_notice(tab, "Review verdicts")
    == "Review: 6 verdicts differ from their first. No server was skipped."
  expect tally(tab) == "11 3 5 0" and tab.count("Nakamura v. Fenwick: On time") == 1
  expect ["on_time", "uncertain", "late"].map(name => tab.count(css(".filing .called-{name}")))
    == [11, 3, 5]
  expect percent_of(tab, ".filing:nth-child(9) .range", "left") == 18.808
  expect tab.texts(css("#docket .times"))[10] == "23:59:58.378 – 23:59:59.071"
  expect tab.texts(css("#docket .times"))[7] == "23:59:59.318 – 00:00:00.002"
  expect tab.count(css("#docket .called-uncertain")) == 3
}

test "R reviews, and winding back past it leaves it to be played again" {
  tab = open_at("Blackout", 5000)
  repair(tab)
  tab.press("r")
  logged = "Review: 7 verdicts differ from their first. No server was skipped."
  expect tab.texts(css("#log span"))[0] == logged
  go_to(tab, 4000)
  expect tally(tab) == "8 9 1 0" and not tab.has_text(css("#log"), "Review")
  expect tab.texts(css("#ahead span"))[0] == "The verdicts are reviewed."
  go_to(tab, 20_000)
  expect tally(tab) == "12 2 5 0" and tab.texts(css("#log span"))[0] == logged
}

test "a review clears the miscalls, and the outcome still says what doing nothing would do" {
  tab = open_at("Conspiracy", 20_000)
  repair(tab)
  expect tab.count(css(".filing.miscalled")) == 4 and tab.count(css("#docket .miscalled")) == 4
  click_for_notice(tab, "Review verdicts")
  expect tab.count(css(".filing.miscalled")) == 0 and tab.count(css("#docket .miscalled")) == 0
  expect tab.texts(css("#outcome")) == [
    "The night is over, with 2 too close to call and 0 miscalled. Had you done nothing: 1 too close to call and 4 miscalled.",
  ]
}

// The same lie is told by three sources, and is changed at midnight. With the last pair, every
// verdict is both sure and fair.
test "the night's end suggests a review only while a filing is uncertain or miscalled" {
  (before, after, figures, suggestions) =
    each((0, 0, "12 2 5 0", 1), (-1350, -1350, "17 0 2 4", 1), (-1350, 1200, "13 0 6 0", 0))
  tab = open_drill("Calm night")
  for (time, lie) in [(-5000, before), (0, after)] {
    go_to(tab, time)
    expect tab.count(css("#suggestion")) == 0
    for source in ["Public pool", "State network", "National lab"] {
      tab.type("Size of lie: {source}", "{lie}")
    }
  }

  go_to(tab, 20_000)
  expect tally(tab) == figures and tab.count(css("#suggestion")) == suggestions
}

test "a review before the first filing finds no difference" {
  tab = open_at("Conspiracy", -240_000)
  expect click_for_notice(tab, "Review verdicts")
    == "Review: no verdict differs from its first. No server was skipped."
}

test "R does nothing in the docket's search, or while a receipt is open" {
  tab = open_drill("Calm night")
  tab.press_in(css("#docket input[type=search]"), "r")
  tab.click("State v. Dunmore: On time")
  tab.press("r")
  tab.click("Close")
  expect not tab.has_text(css("#log"), "Review")
  tab.press("r")
  expect tab.has_text(css("#log"), "Review")
}

test "a reviewed receipt gives both ranges and verdicts, and reasons from the one that stands" {
  tab = open_at("Conspiracy", 20_000)
  repair(tab)
  click_for_notice(tab, "Review verdicts")
  tab.click("State v. Okafor: On time")
  expect tab.texts(css("dialog dl > div")) == [
    "Stamped 00:00:00.846",
    "Truly arrived 23:59:59.620",
    "First earliest 00:00:00.685",
    "First latest 00:00:01.022",
    "First verdict Late",
    "Reviewed earliest 23:59:59.514",
    "Reviewed latest 23:59:59.958",
    "Reviewed verdict On time",
  ]
  expect tab.texts(css("dialog .rubber-stamp")) == ["On time"]
  expect tab.texts(css("dialog .stack > p")) == [
    "Contradicted. The server's look back misses the first range, and is believed alone.",
    "Surely on time: even at its latest, it had 0.042 s to spare.",
    "The stamp is 0.888 s ahead of the range, and the range decides.",
  ]
  tab.click("Close")
  tab.click("State v. Dunmore: On time")
  expect tab.texts(css("dialog dd"))[5..] == ["23:56:54.329", "23:56:54.605", "On time"]
  expect tab.count(css("dialog .contradicted")) == 0
}

test "a receipt says why a misled review left a timely filing uncertain, or miscalled it" {
  tab = open_at("Calm night", 20_000)
  for source in ["Public pool", "State network", "National lab"] { tab.click("Lie: {source}") }
  click_for_notice(tab, "Review verdicts")
  expect tally(tab) == "8 4 7 1"
  tab.click("Reyes v. Bright Dairy: Uncertain")
  expect tab.texts(css("dialog dd"))[4..]
    == ["On time", "23:59:59.251", "00:00:00.839", "Uncertain"]
  expect tab.has_text(css("dialog .contradicted"), "so the range stretches over both.")
  tab.click("Close")
  tab.click("Hale v. Meridian Bank: Late, miscalled")
  expect tab.texts(css("dialog .verdict")) == ["Uncertain", "Late"]
  expect tab.has_text(css("dialog"), "That verdict is wrong.")
}

test "only a reviewed lane shows its first range too" {
  tab = open_at("Blackout", 5000)
  repair(tab)
  expect tab.count(css(".filing .first")) == 0 and not tab.has_text(css(".legend"), "Faint")
  click_for_notice(tab, "Review verdicts")
  go_to(tab, 20_000)
  expect tab.count(css(".filing .first")) == 18 and tab.has_text(css(".legend"), "Faint")
  expect tab.count(css(".filing:last-child .first")) == 0

  // State v. Okafor was from -2541 to 114 ms, and is now from -696 to -161.
  for (bar, left, width) in [("first", 1.135, 51.057), ("range", 36.615, 10.289)] {
    expect percent_of(tab, ".filing:nth-child(12) .{bar}", "left") == left
    expect percent_of(tab, ".filing:nth-child(12) .{bar}", "width") == width
  }
}

test "a distant filing has one arrow, which after a review is its first range's arrowhead" {
  tab = open_at("Calm night", 20_000)
  labels = tab.texts(css("#verdicts .far"))
  expect (labels[0], labels[7]) == ("← 228 s to spare", "8 s over →")
  tab.click("Unplug: Appeals")
  click_for_notice(tab, "Review verdicts")

  // Appeals was skipped, so its lanes have no arrowhead.
  expect tab.texts(css("#verdicts .runs-before + .far, #verdicts .runs-after + .far")) == [
    "228 s to spare", "186 s to spare", "141 s to spare", "41 s to spare", "9 s to spare",
    "8 s over",
  ]
  expect tab.texts(css("#verdicts .deadline + .far")) == ["← 206 s to spare", "← 92 s to spare"]
  tab.click("Abara v. Northgate Rail: On time")
  expect tab.texts(css("dialog .runs-before + .far")) == ["228 s to spare"]
}

test "a distant filing keeps its own arrow if its first range is on the axis" {
  tab = open_at("Conspiracy", -3500)
  tab.click("File now: Civil")
  repair(tab)
  click_for_notice(tab, "Review verdicts")
  expect tab.count(css(".filing:last-child .first:not(.runs-before)")) == 1
  expect tab.texts(css(".filing:last-child .far")) == ["← 3 s to spare"]
}

test "a reviewed receipt fits a phone" {
  tab = open_at("Blackout", 20_000)
  repair(tab)
  tab.press("r")
  tab.resize(360, 800)
  tab.click("State v. Okafor: Uncertain")
  expect tab.is_visible("Reviewed verdict") and not tab.overflows_horizontally(css("dialog"))
}

test "the help explains reviews and their limits, and lists the key" {
  tab = open_drill("Calm night")
  tab.click("How it works")
  for words in [
    "A misled server reviews wrongly",
    "goes unnoticed",
    "The report cautions the clerk",
    "Review verdicts",
  ] {
    expect tab.has_text(css("dialog"), words)
  }
}
