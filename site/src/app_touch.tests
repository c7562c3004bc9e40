import test_tabs { BrowserTab, css, open_blank_tab }
import ./helpers { go_to, repair, tally, true_time }

with test_tabs

// Opens Blackout on a phone, paused at 23:59:00.
fn open_phone() -> BrowserTab {
  tab = open_blank_tab()
  tab.add_touch_screen()
  tab.resize(390, 800)
  tab.visit("/")
  tab.click("Pause")
  tab.click("Blackout")
  go_to(tab, -60_000)
  tab
}

// The same at 23:58:50, with a repair still to come that any new move would drop.
fn open_wound_back() -> BrowserTab {
  tab = open_phone()
  repair(tab)
  tab.click("Back 10 seconds")
  tab
}

// Brings the target to mid-screen, puts a finger down `along` its width, slides it to each of these
// offsets from there, and lifts it. Returns whether that scrolled the page.
fn swipe(tab: BrowserTab, target: Str, along: F64, path: [(F64, F64)]) -> Bool {
  tab.hover(target)
  tab.scroll_by(target, 0.0, tab.bounding_box(target).y - 400.0)
  box = tab.bounding_box(target)
  (x, y) = (box.width * along, box.height / 2.0)
  tab.finger_down(target, x, y)
  for (right, down) in path { tab.finger_move(target, x + right, y + down) }
  tab.finger_up()
  tab.bounding_box(target).y != box.y
}

test "a swipe up from a slider scrolls the page, and keeps the moves to come" {
  tab = open_wound_back()
  for (slider, along) in [
    ("Drift: Civil", 0.3),
    ("Size of lie: Roof GPS", 0.52),
    ("Time of night", 0.3),
  ] {
    expect swipe(tab, slider, along, [(0.0, -150.0)])
  }

  expect true_time(tab) == "23:58:50.000"
  expect tab.texts(css(".drift"))[0] == "Drift +3 ms/s" and tab.value("Drift: Civil") == "3"
  expect tab.value("Size of lie: Roof GPS") == "0"
  expect tab.texts(css("#ahead span")) == ["State network is removed.", "Public pool is removed."]
  go_to(tab, 20_000)
  expect tally(tab) == "12 2 5 0"
}

test "a finger drags the Drift handle sideways" {
  tab = open_phone()
  width = tab.bounding_box("Drift: Civil").width
  expect not swipe(tab, "Drift: Civil", 0.85, [(-0.85 * width, 0.0)])
  expect tab.texts(css(".drift"))[0] == "Drift −4 ms/s"
  expect tab.texts(css("#log span"))[0] == "Civil now drifts by −4 ms/s."
}

test "a tap on a slider's track takes the handle there" {
  tab = open_phone()
  expect not swipe(tab, "Drift: Civil", 0.3, [])
  expect tab.texts(css(".drift"))[0] == "Drift −2 ms/s"
}
