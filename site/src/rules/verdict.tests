test "a range that only touches midnight is never late" {
  expect judge(Span(-400, 0)) == :on_time
  expect judge(Span(0, 0)) == :on_time
  expect judge(Span(-400, 1)) == :uncertain
  expect judge(Span(0, 400)) == :uncertain
  expect judge(Span(1, 400)) == :late
}

test "only a sure verdict can miscall a filing" {
  expect Verdict.late.miscalls(0) and not Verdict.late.miscalls(1)
  expect Verdict.on_time.miscalls(1) and not Verdict.on_time.miscalls(0)
  expect not Verdict.uncertain.miscalls(each(-1, 0, 1))
}
