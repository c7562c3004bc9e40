test "receipts are numbered in the order of arrival, each with its own title and server" (
  offices: List<Office>,
) {
  var night = Night()
  for i, office in offices { night.apply(:file(office, "Case {i + 1}")) }
  receipts = receipts_of(night)
  expect receipts.map(receipt => receipt.office) == offices
  for i, receipt in receipts {
    expect receipt.filing.number == i + 1 and receipt.title == "Case {i + 1}"
  }
}
