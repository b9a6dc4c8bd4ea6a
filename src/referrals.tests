import tasks
import server/scenarios
import ./scenes { open_court, open_court_with_counsel, pass_a_day, with_server }

with scenarios

test "a case that nobody could take goes back in the draw once there's a judge for it" {
  with_server(() => {
    court = open_court([])
    (number, dropped) = (court.file("Ann v Acme"), court.file("Bo v Cy"))
    expect court.rule_on(number, none).status() == 404
    pass_a_day()
    court.withdraw(dropped)
    referrals = court.registrar.get("/referrals")
    expect referrals.int_at("items.size") == 1 and referrals.int_at("items.0.number") == number
    expect court.rule_on(dropped, none).status() == 409

    court.set_judge("visitor", "quarter")
    expect court.registrar.post("/referrals/1/ruling", `{"judge":"visitor"}`).status() == 400
    expect court.auditor.post("/referrals/1/ruling", `{}`).status() == 403
    expect court.rule_on(number, none).text_at("day") == "2027-03-02"
    expect court.registrar.get("/referrals").int_at("items.size") == 0
    expect court.registrar.get("/cases/1").text_at("status") == "waiting"

    pass_a_day()
    expect court.judge_of(number) == "visitor" and court.rule_on(number, none).status() == 409
    expect court.auditor.get("/lists/2027-03-01").text_at("items.0.outcome.kind") == "referred"
    expect court.auditor.get("/lists/2027-03-02").text_at("items.0.ruling.made.by") == "reg"
  })
}

test "the registrar chooses between two earlier cases, and can't pick another or a fresh draw" {
  with_server(() => {
    court = open_court(["a", "b", "c"])
    _ = court.file_before("a", ["b", "c"], "Ann v Decoy")
    original = court.file_before("b", ["a", "c"], "Ann v Acme")
    unrelated = court.file_before("c", ["a", "b"], "Cy v Di")
    joined = court.file("Ann v Acme & Decoy")
    pass_a_day()

    expect court.rule_on(joined, none).status() == 400
    expect court.rule_on(joined, unrelated).status() == 400
    expect court.rule_on(joined, original).status() == 200
    pass_a_day()
    expect court.judge_of(joined) == "b"

    // The choice isn't open a second time.
    court.withdraw(joined)
    again = court.file("Ann v Acme & Decoy")
    pass_a_day()
    expect court.outcome_of(again) == "refiled {joined}" and court.judge_of(again) == "b"
  })
}

test "of two rulings at the same time, only one counts" {
  with_server(() => {
    court = open_court([])
    number = court.file("Ann v Acme")
    pass_a_day()
    statuses =
      simulate(only: [], () => tasks.map_index(2, _ => court.rule_on(number, none).status()))
    expect statuses.sorted() == [200, 409]
  })
}

test "a ruling holds though a copy of the chosen case is withdrawn before the closing" {
  with_server(() => {
    court = open_court(["a", "b"])
    chosen = court.file_before("a", ["b"], "Ann v Acme")
    _ = court.file_before("b", ["a"], "Ann v Decoy")
    (duplicate, joined) = (court.file("Ann v Acme"), court.file("Ann v Acme & Decoy"))
    pass_a_day()

    expect court.rule_on(joined, chosen).status() == 200
    court.withdraw(duplicate)
    pass_a_day()
    expect court.outcome_of(joined) == "related {chosen}" and court.judge_of(joined) == "a"
  })
}

test "a ruling lapses if the chosen case's judge retires, though the list still shows it" {
  with_server(() => {
    court = open_court_with_counsel()
    _ = court.file_for("a", "Ann v Bo")
    _ = court.file_for("b", "Ann v Cy")
    _ = court.file("Ann v Bo & Cy")
    pass_a_day()
    expect court.reason_for(3) == "several_earlier_judges"

    expect court.rule_on(3, 2).status() == 200
    court.set_judge("b", "retired")
    pass_a_day()
    expect court.outcome_of(3) == "related 1" and court.conflicted_in(3) == []
    expect court.line_of(3).at("ruling").at("follows").int() == 2
  })
}

test "a ruling that leaves out follows is refused, and null sends the case to the draw" {
  with_server(() => {
    court = open_court(["a", "b", "c"])
    number = court.file_related("Uma v Val", court.file("Ann v Bo"))
    pass_a_day()
    referrals = court.registrar.get("/referrals")
    expect referrals.text_at("items.0.referral.reason") == "unconfirmed_relation"

    expect court.registrar.post("/referrals/{number}/ruling", `{}`).status() == 400
    expect court.registrar.get("/referrals").body == referrals.body
    expect court.registrar.post("/referrals/{number}/ruling", `{"follows":null}`).status() == 200
    pass_a_day()
    expect court.outcome_of(number) == "drawn"
  })
}
