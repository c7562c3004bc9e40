// What has happened in a night, in the words of the logbook and of the notices.
import ../format
import ../rules/server { Filing }
import ./action { Action }
import ./review_summary { ReviewSummary }
import ./setting_summary { SettingSummary }
import ./station { Office }

pub type Event =
  // A fault or a repair, which has no outcome to tell.
  | did(Action)
  // The other three actions, each with its outcome.
  | filed(Office, Filing)
  | asked_to_set(Office, SettingSummary)
  | reviewed(ReviewSummary)
  // What a poll changed.
  | lost_majority(List<Office>)
  | found_majority(List<Office>)

pub data LogEntry { at: Int, event: Event }

pub fn Event.text(self) -> Text {
  match self {
    :did(action) => action.text()
    :filed(office, filing) =>
      "{office.label} stamped it {format.to_milli(filing.stamp)}. {filing.first_verdict().label}."
    :asked_to_set(office, summary) => summary.text(office)
    :reviewed(summary) => summary.text()
    :lost_majority(offices) => "Unsynchronized: {names(offices)}."
    :found_majority(offices) => "Synchronized: {names(offices)}."
  }
}

fn names(offices: [Office]) -> Text { offices.map(office => office.label).join(", ") }
