import test_tabs { css, open_tab, wait }
import ./helpers { go_to, open_at, open_drill, true_time }

with test_tabs

test "the night plays as the page opens, and stands still while it's paused" {
  tab = open_tab("/")
  wait(2.2s)
  tab.click("Pause")
  paused_at = true_time(tab)
  expect paused_at.starts_with("23:57:06")
  wait(5s)
  expect true_time(tab) == paused_at
}

test "each speed moves the night by what it says" {
  (speed, reached) = each(("¼×", "23:57:00.5"), ("1×", "23:57:02.0"), ("10×", "23:57:20"))
  tab = open_drill("Calm night")
  tab.click(speed)
  tab.click("Play")
  wait(2080ms)
  expect true_time(tab).starts_with(reached)
}

test "the automatic speed slows to a half around midnight" {
  tab = open_at("Calm night", -1000)
  tab.click("Play")
  wait(3100ms)
  expect true_time(tab).starts_with("00:00:00.5")
}

test "the buttons move through the night, and stop at its start" {
  tab = open_drill("Calm night")
  tab.click("Go to 23:59:50")
  tab.click("Back 10 seconds")
  expect true_time(tab) == "23:59:40.000"
  go_to(tab, -235_000)
  tab.click("Back 10 seconds")
  expect true_time(tab) == "23:56:00.000"
}

test "the night ends by itself, and can be played again" {
  tab = open_at("Calm night", 19_000)
  tab.click("Play")
  wait(2s)
  expect true_time(tab) == "00:00:20.000"
  tab.click("Replay")
  expect true_time(tab).starts_with("23:57:00") and tab.is_visible("Pause")
}

test "the keys do what the help says, and nothing while it's open" {
  tab = open_drill("Calm night")
  for key in ["m", "b", "2"] { tab.press(key) }
  expect true_time(tab) == "23:59:40.000"
  expect tab.has_text(css(".toasts"), "Criminal stamped it")
  tab.press("?")
  expect tab.has_text(css("dialog"), "File with Criminal")
  tab.press("1")
  tab.click("Close")
  expect tab.count("Your filing: On time") == 1
  tab.press("p")
  expect tab.is_visible("Pause")
}

test "typing in the docket's search files nothing" {
  tab = open_drill("Calm night")
  tab.press_in(css("#docket input[type=search]"), "1")
  expect tab.count(css("#verdicts .filing")) == 3
}

test "the page fits a phone, a tablet and a laptop" {
  tab = open_at("Conspiracy", 20_000)
  for width in [360, 900, 1280] {
    tab.resize(width, 800)
    expect not tab.overflows_horizontally(css("html"))
  }
}

test "random use doesn't break the page" {
  set_time_limit(120s)
  tab = open_drill("Conspiracy")
  tab.set_frame_rate(4)
  tab.run_random_steps(80)
}
