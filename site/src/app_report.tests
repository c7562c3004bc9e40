import test_tabs { BrowserTab, css, open_tab, role, wait }
import ./helpers {
  cautions, click_for_notice, download, download_text, go_to, open_at, open_drill, repair, tally,
  true_time,
}

with test_tabs

const header = "No.,Filing,Server,Stamped,First earliest,First latest,First verdict,Reviewed earliest,Reviewed latest,Contradicted,Verdict,Cautions"

test "README.md's example runs as it's shown" {
  tab = open_tab("/")
  tab.set_frame_rate(4)
  for button in ["Conspiracy", "Go to 23:59:50"] { tab.click(button) }
  wait(40s)
  expect true_time(tab) == "00:00:20.000" and tally(tab) == "8 1 10 4"
  tab.click("State v. Okafor: Late, miscalled")
  expect tab.texts(css("dialog dd"))[1..] == ["23:59:59.620", "00:00:00.685", "00:00:01.022"]
  tab.click("Close")

  repair(tab)
  expect tab.is_visible("2 of 3 sources agree, and Civil is steering for that range.")
  expect tally(tab) == "8 1 10 4"
  expect click_for_notice(tab, "Review verdicts")
    == "Review: 6 verdicts differ from their first. No server was skipped."
  expect tally(tab) == "12 2 5 0"

  lines = download(tab)
  expect lines[0] == header
  expect lines[12]
    == "12,State v. Okafor,Criminal,00:00:00.846,00:00:00.685,00:00:01.022,Late,23:59:59.514,23:59:59.958,Yes,On time,"
}

test "the report has every filing by number, whatever the docket is showing" {
  tab = open_at("Conspiracy", 20_000)
  tab.click("Unplug: Civil")
  repair(tab)
  tab.click("Review verdicts")
  expect tally(tab) == "10 2 7 2"
  tab.click(role(:button, "Stamped"))
  tab.click("Filter by Server")
  tab.click(role(:checkbox, "Appeals"))
  expect tab.count(css("#docket .stamp")) == 6
  lines = download(tab)
  expect lines.size == 20 and lines[0] == header
  for number in 1..=19 { expect lines[number].starts_with("{number},") }
  expect [lines[2], lines[11], lines[12]] == [
    "2,In re Whitlock Estate,Appeals,23:56:32.867,23:56:32.712,23:56:33.002,On time,23:56:32.712,23:56:33.002,No,On time,",
    "11,Reyes v. Bright Dairy,Civil,00:00:00.696,00:00:00.529,00:00:00.864,Late,,,,Late,Skipped by the last review",
    "12,State v. Okafor,Criminal,00:00:00.846,00:00:00.685,00:00:01.022,Late,23:59:59.514,23:59:59.958,Yes,On time,",
  ]
}

test "before the first filing, the report is its header alone" {
  tab = open_drill(
    each("One liar", "Slow network", "Blackout", "Conspiracy", "Runaway clock", "Calm night")
  )
  go_to(tab, -240_000)
  tab.click("Review verdicts")
  expect download(tab) == [header]
  tab.click("File now: Civil")
  expect download(tab)[1].starts_with("1,Your filing,Civil,23:56:00.700,")
}

test "the report's lines end in CR LF, and no cell is quoted or could be taken for a formula" {
  tab = open_at("Conspiracy", 20_000)
  repair(tab)
  tab.click("File now: Civil")
  tab.click("Review verdicts")
  text = download_text(tab)
  lines = text.lines()
  expect lines.size == 21 and text == lines.join("\r\n") + "\r\n"
  expect lines[20]
    == "20,Your filing,Civil,00:00:21.178,00:00:19.895,00:00:20.135,Late,00:00:19.895,00:00:20.135,No,Late,"
  expect not text.has('"')
  for line in lines {
    for cell in line.split(',') {
      expect not ["=", "+", "-", "@"].any(sign => cell.starts_with(sign))
    }
  }
}

const unsynchronized = "Stamped while unsynchronized"
const skipped = "Skipped by the last review"
const on_time_in_review = "On time in an earlier review"

fn filings_with(tab: BrowserTab, caution: Str) -> List<Int> {
  var numbers = List<Int>()
  for i, cell in cautions(tab) {
    if cell.contains(caution) { numbers.push(i + 1) }
  }

  numbers
}

test "the report says which filings were stamped unsynchronized, or skipped by the last review" {
  tab = open_at("Conspiracy", -10_000)
  tab.click("Unplug: Civil")
  repair(tab)
  go_to(tab, 5000)
  tab.click("Review verdicts")
  go_to(tab, 20_000)
  expect tally(tab) == "10 2 7 2"
  expect cautions(tab) == List.filled_by(19, i => match i + 1 {
    1 | 4 => "{skipped}"
    7 | 9 | 11 | 13 | 16 => "{unsynchronized}; {skipped}"
    19 => "{unsynchronized}"
    else => ""
  })

  tab.click("Unplug: Civil")
  tab.click("Review verdicts")
  expect tally(tab) == "12 2 5 0" and filings_with(tab, skipped).is_empty()
  tab.click("Unplug: Civil")
  tab.click("Review verdicts")
  expect tally(tab) == "12 2 5 0" and filings_with(tab, skipped) == [1, 4, 7, 9, 11, 13, 16, 19]
  go_to(tab, 4900)
  expect filings_with(tab, skipped).is_empty()
}

// Which of the night's receipts say this.
fn receipts_with(tab: BrowserTab, caution: Str) -> List<Int> {
  var numbers = List<Int>()
  for number in 1..=tab.count(css(".filing")) {
    tab.click(css(".filing:nth-child({number})"))
    if tab.has_text(css("dialog"), caution) { numbers.push(number) }
    tab.click("Close")
  }

  numbers
}

test "the report and the receipts say when a review has taken back an on time" {
  tab = open_at("Blackout", 20_000)
  repair(tab)
  tab.press("r")
  for source in ["Roof GPS", "Longwave radio"] { tab.click("Lie: {source}") }
  for _ in 0..2 {
    tab.press("r")
    expect tally(tab) == "8 1 10 4" and cautions(tab)[0] == ""
    expect filings_with(tab, on_time_in_review) == [9, 10, 11]
    expect receipts_with(tab, on_time_in_review) == [9, 10, 11]
    expect download(tab)[11]
      == "11,Reyes v. Bright Dairy,Civil,00:00:00.091,23:59:58.744,00:00:01.446,Uncertain,00:00:00.173,00:00:00.860,No,Late,Stamped while unsynchronized; On time in an earlier review"
  }

  for source in ["Roof GPS", "Longwave radio"] { tab.click("Lie: {source}") }
  tab.press("r")
  expect tally(tab) == "11 3 5 0"
  expect filings_with(tab, on_time_in_review).is_empty()
    and receipts_with(tab, on_time_in_review).is_empty()
}

test "an honest review can take back an on time too, until it's wound back" {
  tab = open_at("Blackout", 1000)
  repair(tab)
  tab.press("r")
  go_to(tab, 20_000)
  tab.press("r")
  expect tab.count("State v. Okafor: Uncertain") == 1
    and filings_with(tab, on_time_in_review) == [12]
  go_to(tab, 19_000)
  expect tab.count("State v. Okafor: On time") == 1 and cautions(tab)[11] == unsynchronized
}
