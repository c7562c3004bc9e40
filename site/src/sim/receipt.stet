// The night's filings, gathered from all the servers and added up.
import ../rules/server { Filing }
import ./night { Night }
import ./station { Office }

pub data Receipt { title: Text, office: Office, filing: Filing }

pub fn Receipt.is_wrong(self) -> Bool {
  claim result == not @filing.is_called_fairly()

  @filing.verdict().is_wrong_for(@filing.arrived)
}

// They're in the order that they truly arrived.
pub fn receipts_of(night: Night) -> List<Receipt> {
  // Each is a filing just as its server stamped it, and no filing is left out.
  claim every receipt in result {
    night.stations[Int(receipt.office)].server.filings.has(receipt.filing)
  }

  claim every station in night.stations {
    every filing in station.server.filings {
      any receipt in result {
        receipt.office == station.office and receipt.filing == filing
      }
    }
  }

  claim result.size == night.stations.sum(station => station.server.filings.size)

  var receipts = List<Receipt>()
  for station in night.stations {
    for filing in station.server.filings {
      receipts.push(Receipt {
        title: night.titles[filing.number - 1],
        office: station.office,
        filing,
      })
    }
  }

  receipts.sorted_by(receipt => receipt.filing.number)
}

// The wrong verdicts are also counted under what they were called.
pub data Tally { on_time: Int, uncertain: Int, late: Int, wrong: Int }

pub fn tally_of(receipts: [Receipt]) -> Tally {
  Tally {
    on_time: receipts.count(receipt => receipt.filing.verdict() == :on_time),
    uncertain: receipts.count(receipt => receipt.filing.verdict() == :uncertain),
    late: receipts.count(receipt => receipt.filing.verdict() == :late),
    wrong: receipts.count(receipt => receipt.is_wrong()),
  }
}
