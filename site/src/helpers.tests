import test_tabs { BrowserTab, css, open_tab }

// Opens a drill, paused at 23:57:00.
pub fn open_drill(name: Str) -> BrowserTab {
  tab = open_tab("/")
  tab.click("Pause")
  tab.click(name)
  tab.click("Start this drill over")
  tab
}

// The time is in milliseconds from midnight.
pub fn go_to(tab: BrowserTab, time: Int) { tab.type("Time of night", "{time}") }

pub fn true_time(tab: BrowserTab) -> Text { tab.texts(css("#true-time"))[0] }
