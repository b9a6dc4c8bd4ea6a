test "a judge is eligible unless they have a conflict or have retired" {
  judge = Judge("Alvarez", each(Duty.full, Duty.quarter, Duty.on_leave), ["Acme, Inc."])
  expect judge.is_eligible(names.keys(["Ann", "Acme Bakers"]))
  expect not judge.is_eligible(names.keys(["Ann", "ACME"]))
  expect not Judge("Baker", :retired, []).is_eligible(names.keys(["Ann"]))
}

test "a conflict with a company that's called by a company word bars the judge" {
  judge = Judge("Alvarez", :full, [each("The Limited", "The Limited, Inc.")])
  expect not judge.is_eligible(names.keys([each("The Limited", "The Limited Incorporated")]))
}

test "a conflict is only listed once if that loses no match" {
  expect Judge("Alvarez", :full, ["Acme, Inc.", "ACME"]).conflicts.size == 1
  judge = Judge("Alvarez", :full, ["Wal-Mart", "Wal Mart"])
  expect not judge.is_eligible(names.keys(["Walmart"]))
}
