import test_tabs { BrowserTab, css }
import ./helpers { go_to, open_drill, percent_of, repair, tally }

with test_tabs

// Reviews, and returns the logbook's line about it, which a toast has to give too.
fn review(tab: BrowserTab) -> Text {
  tab.click("Review verdicts")
  line = tab.texts(css("#log span"))[0]
  expect tab.has_text(css(".toasts"), line)
  line
}

fn open_at_end(drill: Str) -> BrowserTab {
  tab = open_drill(drill)
  go_to(tab, 20_000)
  tab
}

test "a review says who was skipped and what differs, and its verdicts stand" {
  tab = open_at_end("Blackout")
  expect review(tab)
    == "Review: no verdict differs from its first. Skipped as unsynchronized: Civil, Criminal, Appeals."
  repair(tab)
  expect tally(tab) == "8 9 2 0" and tab.count("Nakamura v. Fenwick: Uncertain") == 1
  expect review(tab) == "Review: 6 verdicts differ from their first. No server was skipped."
  expect tally(tab) == "11 3 5 0" and tab.count("Nakamura v. Fenwick: On time") == 1
  expect ["on_time", "uncertain", "late"].map(name => tab.count(css(".filing .called-{name}")))
    == [11, 3, 5]
  expect percent_of(tab, ".filing:nth-child(9) .range", "left") == 18.808
  expect tab.texts(css("#docket .times"))[10] == "23:59:58.378 – 23:59:59.071"
  expect tab.texts(css("#docket .times"))[7] == "23:59:59.318 – 00:00:00.002"
  expect tab.count(css("#docket .called-uncertain")) == 3
}

test "R reviews, and winding back past it leaves it to be played again" {
  tab = open_drill("Blackout")
  go_to(tab, 5000)
  repair(tab)
  tab.press("r")
  logged = "Review: 7 verdicts differ from their first. No server was skipped."
  expect tab.texts(css("#log span"))[0] == logged
  go_to(tab, 4000)
  expect tally(tab) == "8 9 1 0" and not tab.has_text(css("#log"), "Review")
  expect tab.texts(css("#ahead span"))[0] == "The verdicts are reviewed."
  go_to(tab, 20_000)
  expect tally(tab) == "12 2 5 0" and tab.texts(css("#log span"))[0] == logged
}

test "a review clears the miscalls, and the outcome still says what doing nothing would do" {
  tab = open_at_end("Conspiracy")
  repair(tab)
  expect tab.count(css(".filing.wrong")) == 4 and tab.count(css("#docket .miscalled")) == 4
  _ = review(tab)
  expect tab.count(css(".filing.wrong")) == 0 and tab.count(css("#docket .miscalled")) == 0
  expect tab.texts(css("#outcome")) == [
    "The night is over, with 2 too close to call and 0 miscalled. Had you done nothing: 1 too close to call and 4 miscalled.",
  ]
}

// The same lie is told by three sources, and is changed at midnight. With the last pair, every
// verdict is both sure and fair.
test "the night's end suggests a review only while a filing is uncertain or miscalled" {
  (before, after, figures, suggestions) =
    each((0, 0, "12 2 5 0", 1), (-1350, -1350, "17 0 2 4", 1), (-1350, 1200, "13 0 6 0", 0))
  tab = open_drill("Calm night")
  for (time, lie) in [(-5000, before), (0, after)] {
    go_to(tab, time)
    expect tab.count(css("#suggestion")) == 0
    for source in ["Public pool", "State network", "National lab"] {
      tab.type("Size of lie: {source}", "{lie}")
    }
  }

  go_to(tab, 20_000)
  expect tally(tab) == figures and tab.count(css("#suggestion")) == suggestions
}

test "a review before the first filing finds no difference" {
  tab = open_drill("Conspiracy")
  go_to(tab, -240_000)
  expect review(tab) == "Review: no verdict differs from its first. No server was skipped."
}

test "R does nothing in the docket's search, or while a receipt is open" {
  tab = open_drill("Calm night")
  tab.press_in(css("#docket input[type=search]"), "r")
  tab.click("State v. Dunmore: On time")
  tab.press("r")
  tab.click("Close")
  expect not tab.has_text(css("#log"), "Review")
  tab.press("r")
  expect tab.has_text(css("#log"), "Review")
}
