import test_tabs { BrowserTab, css, role }
import ./helpers { open_at, open_drill }

with test_tabs

// Whether whatever has the focus is wholly below this element, and so isn't hidden behind it.
fn is_focus_below(tab: BrowserTab, cover: Str) -> Bool {
  box = tab.bounding_box(css(cover))
  tab.bounding_box(css(":focus")).y >= box.y + box.height
}

test "going back up from the docket doesn't put the focus behind the playback bar" {
  tab = open_at("Conspiracy", 20_000)
  tab.resize(1280, 600)
  tab.focus("Rows per page")
  while not tab.is_focused("Columns") { tab.press("shift+tab") }
  expect is_focus_below(tab, ".transport")
}

// The narrower window is the narrowest in which the bar stays at the top.
test "no control below the playback bar is covered when it gets the focus" {
  set_time_limit(240s)
  width = each(896, 1280)
  tab = open_at("Conspiracy", 20_000)
  tab.resize(width, 400)
  tab.focus("23:56:00")
  while not tab.is_focused("File now: Civil") {
    tab.press("shift+tab")

    // The docket's own box takes the focus too, and is taller than the window.
    if tab.count(css(".rows:focus")) == 0 { expect is_focus_below(tab, ".transport") }
    if tab.count(css("#docket td :focus")) == 1 {
      expect is_focus_below(tab, "#docket th:first-child")
    }
  }
}

test "using the playback bar from the keyboard leaves the page where it is" {
  tab = open_drill("Calm night")
  tab.resize(1280, 600)
  tab.focus("Rows per page")
  docket_top = tab.bounding_box(css("#docket")).y
  tab.focus("Play")
  tab.press("tab")
  expect tab.is_focused(role(:button, "Back 10 seconds"))
  expect tab.bounding_box(css("#docket")).y == docket_top
}
