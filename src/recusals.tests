import json
import server/scenarios
import ./scenes { Court, open_court, open_court_with_counsel, pass_a_day, with_server }

with scenarios

// Returns the number of each of the judge's live cases, and whether they're disqualified from it.
fn cases_of(court: Court, judge: Str) -> List<(Int, Bool)> {
  page = json.parse(court.auditor.get("/judges/{judge}/cases").body)
  page.at("items").items().map(it => (it.at("number").int(), it.at("disqualified").bool()))
}

test "a judge's live cases are listed by number, with those that they couldn't take now" {
  with_server(() => {
    court = open_court_with_counsel()
    for at, judge in ["a", "b", "a", "a"] { _ = court.file_for(judge, "Ann v Firm {at + 1}") }

    pass_a_day()
    court.withdraw(3)
    _ = court.file_for("a", "Ann v Firm 5")
    expect cases_of(court, "a") == [(1, false), (4, false)] and cases_of(court, "c") == []

    court.set_judge("a", "on_leave", ["Firm 4"])
    court.set_judge("b", "retired")
    expect cases_of(court, "a") == [(1, false), (4, true)] and cases_of(court, "b") == [(2, true)]

    first = court.registrar.get("/judges/a/cases?limit=1")
    expect first.json_at("items.0.filing") == court.typist.get("/cases/1").json_at("filing")
    second = court.registrar.get("/judges/a/cases?limit=1&from={first.text_at("next")}")
    expect second.int_at("items.0.number") == 4 and second.json_at("next") == "null"
    expect court.registrar.get("/judges/z/cases").status() == 404
    expect court.typist.get("/judges/a/cases").status() == 403
  })
}
