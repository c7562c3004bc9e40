// The clerk's report. It leaves out the true times and who was miscalled, which a clerk can't know.
import csv
import ./format
import ./sim/receipt { Caution, Receipt }

const header: List<Text> = [
  "No.",
  "Filing",
  "Server",
  "Stamped",
  "First earliest",
  "First latest",
  "First verdict",
  "Reviewed earliest",
  "Reviewed latest",
  "Contradicted",
  "Verdict",
  "Cautions",
]

pub fn report_of(receipts: [Receipt]) -> Text {
  // `for_people` would quote a cell that has a semicolon. Nobody types any of these cells, so none
  // needs its protection against formulas.
  var writer = csv.Writer.for_programs(',')
  writer.write_row(header)
  for receipt in receipts { writer.write_row(row_for(receipt)) }
  writer.take_text()
}

fn row_for(receipt: Receipt) -> List<Text> {
  (filing, review) = (receipt.filing, receipt.review)
  [
    "{filing.number}",
    receipt.title,
    receipt.office.label,
    format.to_milli(filing.stamp),
    format.to_milli(filing.first_range.earliest),
    format.to_milli(filing.first_range.latest),
    filing.first_verdict().label,
    review.map(it => format.to_milli(it.possible.earliest)) else "",
    review.map(it => format.to_milli(it.possible.latest)) else "",
    review.map(it => if it.is_contradicted { "Yes" } else { "No" }) else "",
    receipt.current_verdict().label,
    Caution.all.filter(it => receipt.needs(it)).map(it => it.label).join("; "),
  ]
}
