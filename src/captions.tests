import ./samples { filing }

fn is_one_dispute(new: Filing, earlier: Filing) -> Bool {
  Caption(new, Frozen.of(FormalParties {})).shares_a_dispute(Parties(earlier), is_withdrawn: false)
}

test "two cases share a dispute if the same two parties face each other" {
  case = filing(["Ann", "Bo"], ["Acme"])
  expect is_one_dispute(case, filing(["Ann"], ["Acme", "Zed"]))
  expect is_one_dispute(case, filing(["Acme"], ["Bo"]))
  expect is_one_dispute(case, filing(["Ann", "Acme"], []))
  expect not is_one_dispute(case, filing(["Cy"], ["Acme"]))
  expect not is_one_dispute(case, filing(["Ann", "Bo"], ["Zed"]))
  expect not is_one_dispute(case, filing(["Ann"], []))
  expect is_one_dispute(filing(["Ann"], []), filing(["Ann", "Bo"], []))
}
