// The night's filings, gathered from all the servers and added up.
import ../rules/review { Review }
import ../rules/server { Filing }
import ../rules/span { Span }
import ../rules/verdict { Verdict, judge }
import ./night { Night }
import ./station { Office }

pub data Receipt {
  title: Text,
  office: Office,
  filing: Filing,
  review: Review?,
  // Whether it had come by the last review, and that skipped its server.
  was_skipped: Bool,
  // Whether any review so far has called it on time.
  was_on_time_in_review: Bool,
}

// A reason for the clerk to look twice at a verdict.
pub table Caution   | label: Str {
  unsynchronized    | "Stamped while unsynchronized"
  skipped           | "Skipped by the last review"
  on_time_in_review | "On time in an earlier review"
}

// The range that stands, which is the last review's if there was one.
pub fn Receipt.current_range(self) -> Span {
  claim result == if @review is some(review) { review.possible } else { @filing.first_range }

  @review?.possible else @filing.first_range
}

pub fn Receipt.current_verdict(self) -> Verdict {
  claim (result == :late) == (@current_range().earliest > 0)
  claim (result == :on_time) == (@current_range().latest <= 0)

  judge(@current_range())
}

pub fn Receipt.is_changed(self) -> Bool { @current_verdict() != @filing.first_verdict() }

pub fn Receipt.needs(self, caution: Caution) -> Bool {
  match caution {
    :unsynchronized => not @filing.was_synchronized
    :skipped => @was_skipped
    :on_time_in_review => @was_on_time_in_review and @current_verdict() != :on_time
  }
}

pub fn Receipt.is_miscalled(self) -> Bool {
  claim result == not @filing.is_called_fairly_by(@current_range())
  claim if @review is none { result == not @filing.is_called_fairly() }

  @current_verdict().miscalls(@filing.arrived)
}

// They're in the order that they truly arrived.
pub fn receipts_of(night: Night) -> List<Receipt> {
  // Each is a filing just as its server stamped it, and no filing is left out.
  claim every receipt in result {
    night.stations[Int(receipt.office)].server.filings.has(receipt.filing)
  }

  claim every station in night.stations {
    record = station.server.review_record
    every i, filing in station.server.filings {
      any receipt in result {
        receipt.office == station.office
          and receipt.filing == filing
          and receipt.review == record.notes.get(i)?.review
          and receipt.needs(:unsynchronized) == not filing.was_synchronized
          and receipt.needs(:skipped) == (i < record.skipped_count)
          and receipt.needs(:on_time_in_review)
            == (record.notes.get(i)?.was_on_time_in_review == true
              and receipt.current_verdict() != :on_time)
      }
    }
  }

  claim result.size == night.stations.sum(station => station.server.filings.size)

  // Whoever was told "on time" is never told "late".
  claim every receipt in result {
    if receipt.filing.first_verdict() == :on_time { receipt.current_verdict() != :late }
  }

  // Unless its server was misled when it last reviewed, a fair verdict stays fair. If it wasn't
  // misled at the filing either, the range that stands holds the true time, and is within the
  // first.
  claim every receipt in result {
    filing = receipt.filing
    if not night.stations[Int(receipt.office)].server.review_record.was_misled {
      (if filing.is_called_fairly() { not receipt.is_miscalled() })
        and if not filing.was_misled {
          receipt.current_range().has(filing.arrived)
            and filing.first_range.covers(receipt.current_range())
        }
    }
  }

  var receipts = List<Receipt>()
  for station in night.stations {
    record = station.server.review_record
    for i, filing in station.server.filings {
      receipts.push(Receipt {
        title: night.titles[filing.number - 1],
        office: station.office,
        filing,
        review: record.last_review(i),
        was_skipped: record.was_skipped(i),
        was_on_time_in_review: record.was_on_time_in_review(i),
      })
    }
  }

  receipts.sorted_by(receipt => receipt.filing.number)
}

// The miscalled filings are also counted under what they were called.
pub data Tally { on_time: Int, uncertain: Int, late: Int, miscalled: Int }

pub fn tally_of(receipts: [Receipt]) -> Tally {
  Tally {
    on_time: receipts.count(receipt => receipt.current_verdict() == :on_time),
    uncertain: receipts.count(receipt => receipt.current_verdict() == :uncertain),
    late: receipts.count(receipt => receipt.current_verdict() == :late),
    miscalled: receipts.count(receipt => receipt.is_miscalled()),
  }
}
