import test_tabs { BrowserTab, css }
import ./helpers { go_to, open_drill }

with test_tabs

// Whether whatever has the focus is wholly below this element, and so isn't hidden behind it.
fn is_focus_below(tab: BrowserTab, cover: Str) -> Bool {
  box = tab.bounding_box(css(cover))
  tab.bounding_box(css(":focus")).y >= box.y + box.height
}

test "going back up from the docket doesn't put the focus behind the playback bar" {
  tab = open_drill("Conspiracy")
  go_to(tab, 20_000)
  tab.resize(1280, 600)
  tab.focus("Rows per page")
  while not tab.is_focused("Columns") { tab.press("shift+tab") }
  expect is_focus_below(tab, ".transport")
}
