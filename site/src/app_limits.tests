// Nights that go badly though every rule is kept. README.md lists them as known limits.
import test_tabs { BrowserTab, css }
import ./helpers { cautions, download, go_to, open_at, repair, tally }

with test_tabs

// Three sources share a lie from 23:59:50 until this time, when it's ended and reviewed.
fn review_after_lie(lie: Int, until: Int) -> BrowserTab {
  liars = ["Roof GPS", "National lab", "State network"]
  tab = open_at("Calm night", -10_000)
  for source in liars { tab.type("Size of lie: {source}", "{lie}") }
  go_to(tab, until)
  for source in liars { tab.click("Lie: {source}") }
  tab.click("Review verdicts")
  go_to(tab, 20_000)
  tab
}

test "a small shared lie survives an honest review" {
  tab = review_after_lie(300, 1000)
  expect tally(tab) == "12 0 7 1"
  expect download(tab)[13]
    == "13,Hale v. Meridian Bank,Civil,00:00:00.187,00:00:00.050,00:00:00.393,Late,00:00:00.050,00:00:00.181,No,Late,"
}

test "a late filing that was miscalled on time is only made uncertain" {
  tab = review_after_lie(-1500, 2000)
  expect tally(tab) == "12 5 2 0"
  expect download(tab)[17]
    == "17,State v. Moreau,Criminal,00:00:00.472,23:59:59.486,23:59:59.729,On time,23:59:59.486,00:00:01.308,Yes,Uncertain,"
}

test "removing dead sources can hand the vote to two liars, with no caution" {
  tab = open_at("Calm night", -10_000)
  for source in ["Roof GPS", "National lab"] { tab.click("Lie: {source}") }
  for source in ["State network", "Public pool"] { tab.click("Vanish: {source}") }
  go_to(tab, 20_000)
  expect tally(tab) == "8 6 5 0"
  go_to(tab, -10_000)
  repair(tab)
  go_to(tab, 20_000)
  expect tally(tab) == "8 1 10 4" and cautions(tab) == List.filled(19, "")
}

test "one source is enough to call a filing late, and only the page warns of it" {
  tab = open_at("One liar", -10_000)
  for source in ["National lab", "State network", "Longwave radio", "Public pool"] {
    tab.click("Remove: {source}")
  }

  go_to(tab, 20_000)
  tab.click("Review verdicts")
  expect tab.texts(css(".servers .status")) == List.filled(3, "Synchronized")
  expect tally(tab) == "8 1 10 4" and cautions(tab) == List.filled(19, "")
  expect tab.texts(css("#finding")) == [
    "One source is left, with none to check it. The result is false, and Civil has no way to tell.",
  ]
}

test "a press that sets no clock still drops the moves to come" {
  tab = open_at("Blackout", -60_000)
  repair(tab)
  tab.click("Back 10 seconds")
  expect tab.count(css("#ahead li")) == 2
  tab.click("Set clock: Civil")
  expect tab.texts(css("#log span"))[0] == "Civil's clock wasn't set, because it has no majority."
  expect tab.count(css("#ahead li")) == 0
  go_to(tab, 20_000)
  expect tally(tab) == "8 9 2 0"
}
