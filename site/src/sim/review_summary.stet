// What the technician is told of a review.
import ./station { Office, Station }

// `changed` counts every verdict that now differs from its first, even a skipped server's.
pub data ReviewSummary { skipped: List<Office>, changed: Int }

// The stations have just been asked to review.
pub fn summarize_review(stations: [Station]) -> ReviewSummary {
  var skipped = List<Office>(), changed = 0
  for station in stations {
    server = station.server
    if not server.clock.is_synchronized() { skipped.push(station.office) }
    for i, note in server.review_record.notes {
      if note.review.verdict() != server.filings[i].first_verdict() { changed += 1 }
    }
  }

  ReviewSummary { skipped, changed }
}

pub fn ReviewSummary.text(self) -> Text {
  who = if @skipped.is_empty() {
    "No server was skipped."
  } else {
    "Skipped as unsynchronized: {@skipped.map(office => office.label).join(", ")}."
  }

  match @changed {
    0 => "Review: no verdict differs from its first. {who}"
    1 => "Review: 1 verdict differs from its first. {who}"
    else => "Review: {@changed} verdicts differ from their first. {who}"
  }
}

expect ReviewSummary { skipped: [:civil, :appeals], changed: 1 }.text()
  == "Review: 1 verdict differs from its first. Skipped as unsynchronized: Civil, Appeals."
