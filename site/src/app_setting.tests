import test_tabs { BrowserTab, css }
import ./helpers { click_for_notice, go_to, open_at, open_drill, repair, tally }

with test_tabs

fn readings(tab: BrowserTab) -> List<Text> { tab.texts(css(".reading")) }

fn correction(tab: BrowserTab, office: Str) -> Text { tab.texts(css("#server-{office} dd"))[2] }

test "a clock that's set has nothing left to correct, and the others read as they did" {
  tab = open_at("Calm night", -240_000)
  expect readings(tab)[1] == "23:55:59.200" and tab.has_text(css("#server-criminal"), "behind")
  for moved in ["+0.804 s", "0.000 s"] {
    expect click_for_notice(tab, "Set clock: Criminal")
      == "Criminal's clock was set. Its reading moved by {moved}."
    expect readings(tab) == ["23:56:00.700", "23:56:00.004", "23:56:00.300"]
    expect correction(tab, "criminal") == "none" and correction(tab, "civil") == "5.0% slow"
    expect tab.texts(css("#server-criminal .overshoot")) == [""]
  }
}

test "a runaway clock that's set stamps a timely filing before midnight, and does so in a replay" {
  tab = open_at("Runaway clock", -5000)
  expect readings(tab)[1] == "23:59:55.783"
  logged = click_for_notice(tab, "Set clock: Criminal")
  expect logged == "Criminal's clock was set. Its reading moved by −0.785 s."
  expect readings(tab)[1] == "23:59:54.998"
  for _ in 0..2 {
    go_to(tab, 20_000)
    expect tally(tab) == "12 2 5 0" and tab.texts(css("#log span"))[0] == logged
    tab.click("State v. Okafor: On time")
    expect tab.texts(css("dialog dd"))
      == ["23:59:59.617", "23:59:59.620", "23:59:59.395", "23:59:59.852"]
    tab.click("Close")

    go_to(tab, -6000)
    expect readings(tab)[1] == "23:59:54.837" and not tab.has_text(css("#log"), logged)
    expect tab.texts(css("#ahead li"))
      == ["23:59:55 Criminal's clock is set, if it has a majority."]
  }
}

test "the page says that a server has no majority, and sets its clock once it's repaired" {
  tab = open_at("Blackout", -60_000)
  expect click_for_notice(tab, "Set clock: Criminal")
    == "Criminal's clock wasn't set, because it has no majority."
  expect readings(tab)[1] == "23:58:59.404"
  repair(tab)
  expect readings(tab)[1] == "23:58:59.404"
  expect click_for_notice(tab, "Set clock: Criminal")
    == "Criminal's clock was set. Its reading moved by +0.599 s."
  expect readings(tab)[1] == "23:59:00.003"
}

test "a misled server's card shows how wrong it was set" {
  tab = open_at("Conspiracy", -188_000)
  expect readings(tab)[0] == "23:56:52.135"
  expect click_for_notice(tab, "Set clock: Civil")
    == "Civil's clock was set. Its reading moved by +1.096 s."
  expect readings(tab)[0] == "23:56:53.231" and tab.texts(css("#server-civil dd"))[1] == "+1.231 s"
}

test "setting every clock changes no stamp, and nothing that a review finds" {
  tab = open_at("Blackout", 15_000)
  repair(tab)
  for office in ["Civil", "Criminal", "Appeals"] {
    expect click_for_notice(tab, "Set clock: {office}")
      .starts_with("{office}'s clock was set. Its reading moved by")
  }

  go_to(tab, 20_000)
  tab.click("Review verdicts")
  expect tally(tab) == "11 3 5 0"
  tab.click("Nakamura v. Fenwick: On time")
  times = tab.texts(css("dialog dd"))
  expect times[0] == "23:59:59.499" and times[5..] == ["23:59:58.378", "23:59:59.071", "On time"]
}

test "a clock that stops at its last stamp says so, and stamps the next filing no earlier" {
  tab = open_at("Runaway clock", -5000)
  tab.click("File now: Criminal")
  go_to(tab, -4500)
  expect click_for_notice(tab, "Set clock: Criminal")
    == "Criminal's clock was set only as far as its last stamp, since stamps never run backward. It moved by −0.473 s, and will lose the other 0.285 s gently."
  expect readings(tab)[1] == "23:59:55.783" and correction(tab, "criminal") == "5.0% slow"
  tab.click("File now: Criminal")
  expect tab.texts(css("#docket .stamp"))[..2] == ["23:59:55.783", "23:59:55.783"]
}

test "a card's controls stay inside it, on a phone and where the cards are narrowest" {
  tab = open_drill("Calm night")
  for width in [360, 896, 1280] {
    tab.resize(width, 2400)
    card = tab.bounding_box(css("#server-criminal"))
    for control in ["Set clock: Criminal", "Drift: Criminal"] {
      box = tab.bounding_box(control)
      expect box.width >= 40.0 and card.x <= box.x and box.x + box.width <= card.x + card.width
    }

    expect not tab.overflows_horizontally(css("#server-criminal"))
  }
}

test "the help explains setting a clock, and its limits" {
  tab = open_drill("Calm night")
  tab.click("How it works")
  for words in ["Set clock", "is set wrong", "no majority isn't set", "than its last stamp"] {
    expect tab.has_text(css("dialog"), words)
  }
}
