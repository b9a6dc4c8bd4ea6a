fn sides(plaintiffs: [Text], defendants: [Text]) -> Parties {
  Parties(Filing { case_type: "civil", plaintiffs, defendants, lawyers: [] })
}

test "the same sides have the same id, however they're typed" {
  id = sides(["Ann Lee", "Bo"], ["Acme"]).id
  expect sides(["BO", "Lee, Ann", "Bo"], ["Acme, Inc."]).id == id
  expect sides(["Acme"], ["Ann Lee", "Bo"]).id == id
  expect sides(["Ann Lee"], ["Acme", "Bo"]).id != id
}

test "two cases share a dispute if the same two parties face each other" {
  case = sides(["Ann", "Bo"], ["Acme"])
  expect case.share_a_dispute(sides(["Ann"], ["Acme", "Zed"]))
  expect case.share_a_dispute(sides(["Acme"], ["Bo"]))
  expect case.share_a_dispute(sides(["Ann", "Acme"], []))
  expect not case.share_a_dispute(sides(["Cy"], ["Acme"]))
  expect not case.share_a_dispute(sides(["Ann", "Bo"], ["Zed"]))
  expect not case.share_a_dispute(sides(["Ann"], []))
  expect sides(["Ann"], []).share_a_dispute(sides(["Ann", "Bo"], []))
}
