import test_tabs { BrowserTab, css, open_tab }

// Opens a drill, paused at 23:57:00.
pub fn open_drill(name: Str) -> BrowserTab {
  tab = open_tab("/")
  tab.click("Pause")
  tab.click(name)
  tab.click("Start this drill over")
  tab
}

// The same, at another time.
pub fn open_at(drill: Str, time: Int) -> BrowserTab {
  tab = open_drill(drill)
  go_to(tab, time)
  tab
}

// The time is in milliseconds from midnight.
pub fn go_to(tab: BrowserTab, time: Int) { tab.type("Time of night", "{time}") }

pub fn true_time(tab: BrowserTab) -> Text { tab.texts(css("#true-time"))[0] }

// A percentage from an element's style, such as its "left".
pub fn percent_of(tab: BrowserTab, selector: Str, property: Str) -> F64 {
  style = tab.attribute(css(selector), "style") else panic("it has no style")
  (_, some(rest)) = style.cut_text("{property}:") else panic("it doesn't set that")
  rest.cut('%').0.trim().to_float() else panic("that isn't a percentage")
}

// On time, uncertain, late and miscalled.
pub fn tally(tab: BrowserTab) -> Text { tab.texts(css("#verdicts dd")).join(" ") }

// Presses a button, and returns the logbook's line about it, which a notice has to give too.
pub fn click_for_notice(tab: BrowserTab, button: Str) -> ignorable Text {
  tab.click(button)
  line = tab.texts(css("#log span"))[0]
  expect tab.has_text(css(".toasts"), line)
  line
}

// Mends Slow network, Blackout or Conspiracy.
pub fn repair(tab: BrowserTab) {
  tab.click("Remove: Public pool")
  tab.click("Remove: State network")
}

pub fn download_text(tab: BrowserTab) -> Text {
  tab.click("Download report")
  file = tab.downloads().last() else panic("nothing was downloaded")
  expect file.name == "filings-report.csv"
  file.text()
}

// The report's lines. The first is its header, so a filing's row is at its number.
pub fn download(tab: BrowserTab) -> List<Text> { download_text(tab).lines().map(line => "{line}") }

// The last cell of each filing's row.
pub fn cautions(tab: BrowserTab) -> List<Text> {
  download(tab)[1..].map(line => "{line.cut_last(',').1 else panic("the row has one cell")}")
}
