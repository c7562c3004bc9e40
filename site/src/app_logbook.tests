import test_tabs { css, wait }
import ./helpers { go_to, open_at, open_drill, tally, true_time }

with test_tabs

test "the logbook tells a blackout's story, and goes back to any line of it" {
  tab = open_drill("Blackout")
  tab.click("Unplug: Civil")
  tab.click("Vanish: National lab")
  expect tab.texts(css("#log span")) == [
    "Synchronized: Criminal, Appeals.",
    "National lab answers again.",
    "Civil is unplugged.",
    "Unsynchronized: Civil, Criminal, Appeals.",
    "National lab vanishes.",
    "State network vanishes.",
    "Public pool vanishes.",
    "Synchronized: Civil, Criminal, Appeals.",
  ]
  tab.click("23:56:23")
  expect true_time(tab) == "23:56:23.000" and tab.count(css("#log li")) == 3
}

test "a drag is logged once, where it ended" {
  tab = open_drill("Calm night")
  tab.click("Lie: Public pool")
  for size in ["-50", "-100", "-150"] { tab.type("Size of lie: Roof GPS", size) }
  expect tab.texts(css("#log span"))[..2]
    == ["Roof GPS lies by −0.150 s.", "Public pool lies by +1.200 s."]
}

test "only drags of the same slider, within three seconds, are logged as one" {
  tab = open_drill("Calm night")
  for drift in ["2", "1"] { tab.type("Drift: Civil", drift) }
  tab.type("Drift: Appeals", "-2")
  go_to(tab, -176_900)
  tab.type("Drift: Appeals", "-3")
  expect tab.texts(css("#log span"))[..3] == [
    "Appeals now drifts by −3 ms/s.",
    "Appeals now drifts by −2 ms/s.",
    "Civil now drifts by +1 ms/s.",
  ]
}

test "a lie that miscalled filings is still logged once it has been taken back" {
  tab = open_drill("Calm night")
  tab.click("Lie: Public pool")
  tab.click("Lie: National lab")
  go_to(tab, -1500)
  tab.click("Lie: Roof GPS")
  go_to(tab, 1000)
  tab.click("Lie: Roof GPS")
  expect tab.texts(css("#verdicts dd"))[3] == "4"
  expect tab.texts(css("#log li"))[..2]
    == ["00:00:01 Roof GPS tells the truth again.", "23:59:58 Roof GPS lies by +1.200 s."]
}

test "a drag is also logged where it stood when a filing came" {
  tab = open_at("Calm night", -100)
  for size in ["50", "100"] { tab.type("Size of lie: Roof GPS", size) }
  go_to(tab, 0)
  for size in ["150", "200"] { tab.type("Size of lie: Roof GPS", size) }
  expect tab.texts(css("#log span")) == [
    "Roof GPS lies by +0.200 s.",
    "Roof GPS lies by +0.100 s.",
    "Synchronized: Civil, Criminal, Appeals.",
  ]
}

test "a drill's lie is still logged when it's put right at once" {
  tab = open_at("One liar", -200_000)
  tab.click("Lie: Roof GPS")
  expect tab.texts(css("#log span"))[..2]
    == ["Roof GPS tells the truth again.", "Roof GPS lies by +1.200 s."]
}

test "moves that were wound back are listed until a new one replaces them" {
  tab = open_drill("Calm night")
  tab.click("Jump: Civil")
  tab.click("Back 10 seconds")
  expect tab.texts(css("#ahead span")) == ["Civil jumps 1.000 s ahead."]
  tab.click("Lag: Roof GPS")
  expect tab.count(css("#ahead")) == 0
}

test "the focus stays on the line that was chosen" {
  tab = open_drill("Blackout")
  tab.press_in("23:56:23", "enter")
  tab.press("enter")
  expect true_time(tab) == "23:56:23.000" and tab.is_focused("23:56:23")
}

// The night is at 23:56:40, so four of these lines are in the past and three are moves to come.
test "however the night moves, the focus never slides to another line" {
  line = each("23:56:00", "23:56:18", "23:56:23", "23:56:35", "23:56:45", "23:56:55", "23:57:05")
  tab = open_drill("Blackout")
  for time in [-205_000, -195_000, -185_000, -175_000] {
    go_to(tab, time)
    tab.click("Jump: Civil")
  }

  tab.set_frame_rate(4)
  for keys in ["enter", "b", "b b", "m", "p", "1"] {
    go_to(tab, -200_000)
    tab.focus(line)
    for key in keys.words() { tab.press(key) }
    if keys == "p" { wait(2.5s) }
    focused = tab.texts(css("li button:focus"))
    expect focused.all(time => time == line)
    if line < "23:56:40" and tab.texts(css("#log button")).has(line) { expect focused.size == 1 }
  }
}

test "a lie that filings came during is still listed once it's wound back" {
  tab = open_at("Calm night", -10_000)
  for source in ["National lab", "State network"] { tab.click("Lie: {source}") }
  for (time, size) in [(-1000, "1200"), (1000, "0")] {
    go_to(tab, time)
    tab.type("Size of lie: Roof GPS", size)
  }

  go_to(tab, -5000)
  expect tab.texts(css("#ahead li"))
    == ["00:00:01 Roof GPS tells the truth again.", "23:59:59 Roof GPS lies by +1.200 s."]
  go_to(tab, 20_000)
  expect tally(tab) == "9 0 10 4"
}

test "a drag that's still to come is listed once, unless a filing comes during it" {
  tab = open_drill("Calm night")
  for (time, slider, value) in [
    (-8000, "Size of lie: Roof GPS", "500"),
    (-7000, "Size of lie: Roof GPS", "1200"),
    (-1000, "Drift: Civil", "-4"),
    (1000, "Drift: Civil", "3"),
  ] {
    go_to(tab, time)
    tab.type(slider, value)
  }

  go_to(tab, -10_000)
  expect tab.texts(css("#ahead li")) == [
    "00:00:01 Civil now drifts by +3 ms/s.",
    "23:59:59 Civil now drifts by −4 ms/s.",
    "23:59:53 Roof GPS lies by +1.200 s.",
  ]
}

test "a drag is also listed where it lost the majority, in the log and in the moves to come" {
  tab = open_at("Calm night", -60_000)
  for source in ["State network", "Public pool"] { tab.click("Vanish: {source}") }
  go_to(tab, -50_000)
  for size in ["50", "1200", "1300", "1500"] { tab.type("Size of lie: Roof GPS", size) }
  expect tab.texts(css("#log span"))[..4] == [
    "Roof GPS lies by +1.500 s.",
    "Unsynchronized: Civil, Criminal, Appeals.",
    "Roof GPS lies by +1.200 s.",
    "Public pool vanishes.",
  ]
  go_to(tab, -55_000)
  expect tab.texts(css("#ahead span"))
    == ["Roof GPS lies by +1.500 s.", "Roof GPS lies by +1.200 s."]
}
