import server/scenarios
import ./scenes { open_court, pass_a_day, with_server }

with scenarios

test "the registrar gets the day's list after closing" {
  with_server(() => {
    court = open_court([])
    court.set_judge("a", "full", ["Acme"])
    for caption in ["Ann v Bo", "Cy v Acme", "Di v Ed"] { _ = court.file(caption) }

    court.withdraw(3)
    expect court.registrar.get("/lists/2027-03-01").status() == 404
    expect court.registrar.get("/lists").int_at("items.size") == 0

    pass_a_day()
    _ = court.file("Flo v Gus")
    expect court.registrar.get("/lists").json_at("items")
      == `[{"date":"2027-03-01","closed_at":"2027-03-01T17:00:00.000Z","cases":3}]`

    list = court.registrar.get("/lists/2027-03-01")
    expect list.json_at("items.0.outcome") == `{"kind":"drawn","judge":"a","deck":1,"skipped":[]}`
    expect list.text_at("items.0.entered.by") == "tia"
    expect list.text_at("items.1.outcome.reason") == "no_eligible_judge"
    expect list.json_at("items.1.conflicted") == `["a"]`
    expect list.json_at("items.2.outcome") == `{"kind":"withdrawn"}`
    expect court.typist.get("/lists/2027-03-01").status() == 403
  })
}

test "each type of case has a deck of its own" {
  with_server(() => {
    court = open_court(["a", "b", "c"])
    for i in 1..=30 { _ = court.file("Ann v Firm {i}", "civil") }

    _ = court.file("State v Bo", "criminal")
    pass_a_day()
    list = court.auditor.get("/lists/2027-03-01")
    expect list.int_at("items.29.outcome.deck") > 1 and list.int_at("items.30.outcome.deck") == 1
  })
}
