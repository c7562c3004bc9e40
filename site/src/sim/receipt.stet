// The night's filings, gathered from all the servers and added up.
import ../rules/server { Filing }
import ./night { Night }
import ./station { Office }

pub data Receipt { title: Text, office: Office, filing: Filing }

pub fn Receipt.is_wrong(self) -> Bool { @filing.verdict().is_wrong_for(@filing.arrived) }

// They're in the order that they truly arrived.
pub fn receipts_of(night: Night) -> List<Receipt> {
  var receipts = List<Receipt>()
  for station in night.stations {
    for filing in station.server.filings {
      receipts.push(Receipt {
        title: night.titles[filing.number - 1],
        office: station.office,
        filing,
      })
    }
  }

  receipts.sorted_by(receipt => receipt.filing.number)
}

// The wrong verdicts are also counted under what they were called.
pub data Tally { on_time: Int, uncertain: Int, late: Int, wrong: Int }

pub fn tally_of(receipts: [Receipt]) -> Tally {
  Tally {
    on_time: receipts.count(receipt => receipt.filing.verdict() == :on_time),
    uncertain: receipts.count(receipt => receipt.filing.verdict() == :uncertain),
    late: receipts.count(receipt => receipt.filing.verdict() == :late),
    wrong: receipts.count(receipt => receipt.is_wrong()),
  }
}
