import test_tabs { BrowserTab, css, role }
import ./helpers { go_to, open_at, open_drill }

with test_tabs

// The number in one of a card's figures, in milliseconds.
fn figure(tab: BrowserTab, office: Str, position: Int) -> Int {
  text = tab.texts(css("#server-{office} dd"))[position]
  text.replace("−", "-").replace(".", "").replace(" s", "").to_int() else panic("not a number")
}

// What each card says of a reading that's outside its range.
fn overshoots(tab: BrowserTab) -> List<Text> { tab.texts(css(".servers .overshoot")) }

test "each card shows its own clock as it boots, and which way it's correcting" {
  tab = open_at("Calm night", -240_000)
  expect tab.texts(css(".reading")) == ["23:56:00.700", "23:55:59.200", "23:56:00.300"]
  expect tab.texts(css("#server-civil dd"))[1..] == ["+0.700 s", "5.0% slow"]
  expect tab.texts(css("#server-criminal dd"))[1..] == ["−0.800 s", "5.0% fast"]
}

test "in a blackout the servers are marked unsynchronized, and their uncertainty grows" {
  tab = open_at("Blackout", -212_100)
  expect tab.texts(css(".servers .status")) == List.filled(3, "Synchronized")
  go_to(tab, -212_000)
  expect tab.texts(css(".servers .status")) == List.filled(3, "Unsynchronized")
  expect tab.texts(css("#server-criminal dd"))[0] == "±0.240 s"

  // Criminal's crystal counts 99.6 of the next 100 seconds, and each adds 5 ms. The radio's next
  // three replies push the ends out by 66 ms in all, which adds 33 more.
  go_to(tab, -112_000)
  expect tab.texts(css("#server-criminal dd"))[0] == "±0.772 s"
}

test "a chart starts at its clock's error, and turns amber where the majority was lost" {
  tab = open_drill("Blackout")
  line = tab.attribute(css("#server-civil polyline"), "points") else ""
  expect line.starts_with("0.0,15.0 ") and line.words().list().size == 61
  expect (tab.count(css("#server-civil polygon")), tab.count(css("#server-civil polygon.adrift")))
    == (2, 1)
  expect tab.attribute(css("#server-civil polygon.adrift"), "points")?.starts_with("11.2,") == true

  // Criminal's range falls behind by 9 ms a second, which passes two seconds before the end.
  go_to(tab, 20_000)
  expect tab.texts(css("#server-civil .ticks span")) == ["+3 s", "true", "−3 s"]
}

test "a clock that jumps twice runs slow until it's right again" {
  tab = open_drill("Calm night")
  before = figure(tab, "appeals", 1)
  tab.click("Jump: Appeals")
  tab.click("Jump: Appeals")
  expect figure(tab, "appeals", 1) == before + 2000
  expect tab.texts(css("#server-appeals dd"))[2] == "5.0% slow"
  go_to(tab, -120_000)
  expect figure(tab, "appeals", 1).abs() < 120
}

test "an unplugged server hears nothing, and drifts at the rate that's set" {
  tab = open_drill("Calm night")
  tab.click("Unplug: Criminal")
  tab.type("Drift: Criminal", "2")
  expect tab.texts(css(".drift")) == ["Drift +3 ms/s", "Drift +2 ms/s", "Drift +1 ms/s"]
  expect tab.texts(css(".servers .status")) == ["Synchronized", "Unsynchronized", "Synchronized"]
  expect tab.texts(css(".standing")) == List.filled(5, "Agrees")
  tab.click(role(:button, "Criminal"))
  expect tab.texts(css(".standing")) == List.filled(5, "No reply")

  go_to(tab, -170_000)
  before = figure(tab, "criminal", 1)
  go_to(tab, -70_000)
  expect figure(tab, "criminal", 1) == before + 200
  tab.click("Unplug: Criminal")
  expect tab.texts(css(".servers .status")) == List.filled(3, "Synchronized")
}

test "a card says how far its reading is outside its range, and nothing while it's inside" {
  tab = open_at("Calm night", -240_000)
  expect overshoots(tab)[1] == "It reads 0.600 s behind its range."
  go_to(tab, -30_000)
  expect overshoots(tab) == ["", "", ""]
  tab.click("Jump: Civil")
  expect tab.texts(css("#server-civil dd"))[0] == "±0.180 s"
  expect overshoots(tab) == ["It reads 0.845 s ahead of its range.", "", ""]
}

test "a server that's put right reads ahead of its range until it has slowed to it" {
  tab = open_at("Conspiracy", -30_000)
  tab.click("Remove: Public pool")
  go_to(tab, -20_000)
  expect overshoots(tab)[0] == ""
  tab.click("Remove: State network")
  expect overshoots(tab)[0] == "It reads 1.100 s ahead of its range."
  go_to(tab, 20_000)
  expect overshoots(tab)[0] == ""
}

test "a reading that leaves its range shifts no control" {
  tab = open_drill("Calm night")
  controls = ["Jump: Civil", "File now: Appeals", "Lie: Roof GPS"]
  for width in [360, 896, 1280] {
    tab.resize(width, 2400)
    tab.click("Start this drill over")
    expect overshoots(tab)[0] == ""
    before = controls.map(name => tab.bounding_box(name))
    tab.click("Jump: Civil")
    expect overshoots(tab)[0].ends_with("ahead of its range.")
    expect controls.map(name => tab.bounding_box(name)) == before
  }
}
