import random
import test_tabs { BrowserTab, css, open_blank_tab }
import ./helpers { go_to, repair, tally, true_time }

with test_tabs

// Opens Blackout on a phone, paused at 23:59:00.
fn open_phone() -> BrowserTab {
  tab = open_blank_tab()
  tab.add_touch_screen()
  tab.resize(390, 800)
  tab.visit("/")
  tab.click("Pause")
  tab.click("Blackout")
  go_to(tab, -60_000)
  tab
}

// The same at 23:58:50, with a repair still to come that any new move would drop.
fn open_wound_back() -> BrowserTab {
  tab = open_phone()
  repair(tab)
  tab.click("Back 10 seconds")
  tab
}

// Brings the target to mid-screen, puts a finger down `along` its width, slides it to each of these
// offsets from there, and lifts it. Returns whether that scrolled the page.
fn swipe(tab: BrowserTab, target: Str, along: F64, path: [(F64, F64)]) -> Bool {
  tab.hover(target)
  tab.scroll_by(target, 0.0, tab.bounding_box(target).y - 400.0)
  box = tab.bounding_box(target)
  (x, y) = (box.width * along, box.height / 2.0)
  tab.finger_down(target, x, y)
  for (right, down) in path { tab.finger_move(target, x + right, y + down) }
  tab.finger_up()
  tab.bounding_box(target).y != box.y
}

test "a swipe up from a slider scrolls the page, and keeps the moves to come" {
  tab = open_wound_back()
  for (slider, along) in [
    ("Drift: Civil", 0.3),
    ("Size of lie: Roof GPS", 0.52),
    ("Time of night", 0.3),
  ] {
    expect swipe(tab, slider, along, [(0.0, -150.0)])
  }

  expect true_time(tab) == "23:58:50.000"
  expect tab.texts(css(".drift"))[0] == "Drift +3 ms/s" and tab.value("Drift: Civil") == "3"
  expect tab.value("Size of lie: Roof GPS") == "0"
  expect tab.texts(css("#ahead span")) == ["State network is removed.", "Public pool is removed."]
  go_to(tab, 20_000)
  expect tally(tab) == "12 2 5 0"
}

test "a finger drags the Drift handle sideways" {
  tab = open_phone()
  width = tab.bounding_box("Drift: Civil").width
  expect not swipe(tab, "Drift: Civil", 0.85, [(-0.85 * width, 0.0)])
  expect tab.texts(css(".drift"))[0] == "Drift −4 ms/s"
  expect tab.texts(css("#log span"))[0] == "Civil now drifts by −4 ms/s."
}

test "a tap on a slider's track takes the handle there" {
  tab = open_phone()
  expect not swipe(tab, "Drift: Civil", 0.3, [])
  expect tab.texts(css(".drift"))[0] == "Drift −2 ms/s"
}

test "a finger starts a lie only from the source's handle, and not from the rest of its lane" {
  slider = "Size of lie: Roof GPS"
  tab = open_phone()
  tab.click("Calm night")
  logged = tab.texts(css("#log span"))

  // The finger goes through the slider to the track, so that's its target, 20% along the slider.
  track = css("#source-gps .track")
  (inner, outer) = (tab.bounding_box(slider), tab.bounding_box(track))
  along = (inner.x + 0.2 * inner.width - outer.x) / outer.width
  expect not swipe(tab, track, along, [])
  expect not swipe(tab, track, along, [(-40.0, 0.0)])
  expect tab.value(slider) == "0" and tab.texts(css("#log span")) == logged
  expect not swipe(tab, slider, 0.5, [(60.0, 0.0)])
  expect tab.texts(css("#log span"))[0] == "Roof GPS lies by +0.700 s."
}

// The fields and sliders are read off the page, so one that's added later is tried too.
test "a swipe up or down from any kind of control scrolls, and does nothing else" {
  set_time_limit(240s)
  tab = open_wound_back()
  before = tab.screen()
  fields = before.split('<').list()[1..].map(rest => "{rest.cut_text(": \"").0}")
  expect fields.has("Time of night") and fields.has("Size of lie: Roof GPS")
  buttons: List<Text> = [
    "Slow network", "Play", "Start this drill over", "10×", "File now: Civil", "Unplug: Civil",
    "Lie: Roof GPS", "Remove: Roof GPS", "Review verdicts", "State v. Dunmore: On time",
    "Skip to the rush", "State v. Dunmore", "23:56:23",
  ]
  for control in fields + buttons {
    scrolls = [-60.0, 60.0].count(down => swipe(tab, control, 0.52, [(0.0, down)]))
    expect (control, scrolls > 0, tab.screen()) == (control, true, before)
  }
}

// Each swipe wavers by a few pixels first, as a thumb does, and then turns twice.
test "whichever way a finger goes from a slider, it never both scrolls and changes something" {
  set_time_limit(240s)
  (slider, start) =
    each(("Time of night", "-70000"), ("Drift: Civil", "3"), ("Size of lie: Roof GPS", "0"))
  tab = open_phone()
  var rng = random.new(1), scrolls = 0, drags = 0
  for _ in 0..12 {
    tab.type(slider, start)
    before = tab.screen()
    path = [12, 40, 40].map(it => (F64(rng.between(-it, it)), F64(rng.between(-it, it))))
    if swipe(tab, slider, 0.48 + 0.04 * rng.float(), path) {
      expect tab.screen() == before
      scrolls += 1
    } else if tab.value(slider) != start {
      drags += 1
    }
  }

  expect scrolls >= 3 and drags >= 3
}

test "the keys still work a slider that the page was scrolled from" {
  tab = open_phone()
  expect swipe(tab, "Drift: Civil", 0.3, [(0.0, -60.0)])
  tab.press_in("Drift: Civil", "left")
  expect tab.texts(css(".drift"))[0] == "Drift +2 ms/s"
}
