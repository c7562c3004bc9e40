import test_tabs { css, role, wait }
import ./helpers { go_to, open_at, open_drill, repair }

with test_tabs

test "the docket lists the newest filing first, and empties on a rewind" {
  tab = open_at("Blackout", -300)
  expect tab.count(css("#docket .stamp")) == 12
  expect tab.texts(css("#docket .stamp"))[0] == "23:59:58.785"
  expect tab.texts(css("#docket .times"))[0] == "23:59:57.459 – 00:00:00.114"
  expect tab.texts(css("#docket .verdict"))[3..5] == ["Uncertain", "On time"]
  go_to(tab, -240_000)
  expect tab.is_visible("Nothing has been filed yet.")
}

test "a search finds the filings that were too close to call" {
  tab = open_at("Calm night", 20_000)
  tab.type(css("#docket input[type=search]"), "uncertain")
  wait(1s)
  expect tab.texts(css("#docket td .link")) == ["Voss v. City of Alder", "Hale v. Meridian Bank"]
  tab.click(role(:button, "Voss v. City of Alder"))
  expect tab.is_visible("Filing 14, taken by Appeals")
}

test "a search finds the filings that were miscalled, and still counts them as late" {
  tab = open_at("Conspiracy", 20_000)
  tab.type(css("#docket input[type=search]"), "miscalled")
  wait(1s)
  expect tab.texts(css("#docket td .link"))
    == ["Hale v. Meridian Bank", "State v. Okafor", "Reyes v. Bright Dairy", "In re Calloway Mills"]
  tab.type(css("#docket input[type=search]"), "late")
  wait(1s)
  expect tab.count(css("#docket td .link")) == 10
}

test "a server's stamps rise even while it works off a jump" {
  tab = open_at("Runaway clock", 20_000)
  tab.type(css("#docket input[type=search]"), "criminal")
  wait(1s)
  stamps = tab.texts(css("#docket .stamp"))
  expect stamps.size == 5 and stamps[0] > stamps[1] > stamps[2]
}

test "sorting by stamp follows the stamps, and not the true order" {
  tab = open_at("Runaway clock", 0)
  expect tab.texts(css("#docket td .link"))[0] == "Hale v. Meridian Bank"
  tab.click(role(:button, "Stamped"))
  expect tab.texts(css("#docket td .link")).last() == "State v. Okafor"
}

test "the docket marks the verdicts that differ from their first, and filters for them" {
  tab = open_at("Conspiracy", 5000)
  repair(tab)
  tab.click("Review verdicts")
  go_to(tab, 20_000)
  expect tab.texts(css("#docket .verdict"))[4..8]
    == ["Late", "Uncertain, changed", "Uncertain, changed", "On time, changed"]
  tab.click("Filter by Review")
  tab.click("Changed")
  changed = tab.texts(css("#docket td .link"))
  expect changed == [
    "Voss v. City of Alder",
    "Hale v. Meridian Bank",
    "State v. Okafor",
    "Reyes v. Bright Dairy",
    "In re Calloway Mills",
    "Nakamura v. Fenwick",
  ]
  for choice in ["Changed", "Not reviewed"] { tab.click(choice) }
  expect tab.texts(css("#docket td .link")) == ["Tardy v. Swift Freight"]
  tab.click("Not reviewed")
  tab.type(css("#docket input[type=search]"), "changed")
  wait(1s)
  expect tab.texts(css("#docket td .link")) == changed
}

test "the docket says that it scrolls just while some of its rows are out of sight" {
  tab = open_drill("Calm night")

  // Nine rows fit a laptop's docket, but six don't fit a phone's, where each is a card.
  for (width, time, scrolls) in [
    (1280, 20_000, true),
    (1280, -800, true),
    (1280, -900, false),
    (360, -30_000, true),
    (360, -220_000, false),
  ] {
    tab.resize(width, 800)
    go_to(tab, time)
    expect (tab.bounding_box(css("#docket .more")).height > 0.0) == scrolls
  }
}

test "a verdict that's both changed and miscalled doesn't push the docket sideways" {
  tab = open_at("Calm night", 20_000)
  for source in ["Public pool", "State network", "National lab"] { tab.click("Lie: {source}") }
  tab.click("Review verdicts")
  expect tab.texts(css("#docket .verdict"))[6] == "Late, changed, miscalled"
  for width in [360, 900, 1280] {
    tab.resize(width, 800)
    expect not tab.overflows_horizontally(css("#docket .rows"))
    expect not tab.overflows_horizontally(css("html"))
  }
}
