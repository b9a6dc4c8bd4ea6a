import json
import tasks
import server/scenarios { move_clock, wait }
import ./scenes {
  Court, open_court, open_court_with_counsel, pass_a_day, recusal_form, with_server,
}

with scenarios

test "a judge's live cases are listed by number, with those that they couldn't take now" {
  with_server(() => {
    court = open_court_with_counsel()
    for at, judge in ["a", "b", "a", "a"] { _ = court.file_for(judge, "Ann v Firm {at + 1}") }

    pass_a_day()
    court.withdraw(3)
    _ = court.file_for("a", "Ann v Firm 5")
    expect court.cases_of("a") == [(1, false), (4, false)] and court.cases_of("c") == []

    court.set_judge("a", "on_leave", ["Firm 4"])
    court.set_judge("b", "retired")
    expect court.cases_of("a") == [(1, false), (4, true)] and court.cases_of("b") == [(2, true)]

    first = court.registrar.get("/judges/a/cases?limit=1")
    expect first.json_at("items.0.filing") == court.typist.get("/cases/1").json_at("filing")
    second = court.registrar.get("/judges/a/cases?limit=1&from={first.text_at("next")}")
    expect second.int_at("items.0.number") == 4 and second.json_at("next") == "null"
    expect court.registrar.get("/judges/z/cases").status() == 404
    expect court.typist.get("/judges/a/cases").status() == 403
  })
}

// Makes the first closing of `open_court_with_counsel`, and then removes its conflicts.
fn close_first_day(court: Court) {
  pass_a_day()
  for id in ["a", "b", "c"] { court.set_judge(id, "full") }
}

// Returns who is `recused` and `conflicted` on the case's last line, such as `["a"] ["a","b"]`.
// It has "-" for a `recused` that's left out.
fn kept_from(court: Court, number: Int) -> Text {
  line = court.line_of(number)
  "{line.root().get("recused")?.json() else "-"} {line.at("conflicted").json()}"
}

test "a recused case waits for the next closing, which deals it to another judge" {
  with_server(() => {
    court = open_court_with_counsel()
    _ = court.file_for("a", "Ann v Bo")
    close_first_day(court)
    first_list = court.registrar.get("/lists/2027-03-01").body

    reply = court.recuse("a", [1])
    expect reply.status() == 200 and reply.body == `{"day":"2027-03-02"}`
    expect court.judge_of(1) == "waiting" and not court.typist.get("/cases/1").contains("witness")
    expect court.registrar.get("/cases/1").text_at("status") == "waiting"
    expect court.cases_of("a") == []
    recusals = court.auditor.get("/recusals")
    expect recusals.int_at("items.size") == 1 and recusals.text_at("items.0.judge") == "a"
    expect recusals.text_at("items.0.reason") == "Knows a witness"
    expect recusals.text_at("items.0.made.by") == "reg"

    pass_a_day()
    expect court.outcome_of(1) == "drawn" and court.judge_of(1) is "b" | "c"
    expect kept_from(court, 1) == `["a"] ["a"]`
    expect court.cases_of(court.judge_of(1)) == [(1, false)]
    expect court.registrar.get("/lists/2027-03-01").body == first_list
  })
}

test "related cases that are recused together move together" {
  with_server(() => {
    court = open_court_with_counsel()
    _ = court.file_for("a", "Ann v Bo")
    _ = court.file("Ann v Bo & Cy")
    _ = court.file_related("Ann v Di", 1)
    close_first_day(court)
    court.set_judge("a", "retired")
    expect court.cases_of("a") == [(1, true), (2, true), (3, true)]

    expect court.recuse("a", [3, 1, 2, 1]).status() == 200
    expect court.registrar.get("/recusals").json_at("items.0.cases") == "[1,2,3]"
    pass_a_day()
    expect [1, 2, 3].map(number => court.outcome_of(number)) == ["drawn", "related 1", "related 1"]
    for number in 1..=3 { expect kept_from(court, number) == `["a"] []` }
  })
}

test "a recusal is refused whole, unless each number is one of the judge's live cases" {
  with_server(() => {
    court = open_court_with_counsel()
    for (judge, caption) in [("a", "Ann v Bo"), ("b", "Cy v Di"), ("a", "Ed v Flo")] {
      _ = court.file_for(judge, caption)
    }

    close_first_day(court)
    court.withdraw(3)
    _ = court.file("Gus v Hal")
    refusal = court.recuse("a", [1, 2])
    expect refusal.status() == 409 and refusal.contains("not_their_case")
    for other in [3, 4, 99, 0, -1] {
      again = court.recuse("a", [1, other])
      expect again.status() == 409 and again.body == refusal.body
    }

    expect court.recuse("a", []).status() == 400
    expect court.recuse("a", List.filled_by(1_001, at => at + 1)).status() == 400
    for reason in ["", " \t", "\u{a0}", "é".repeat(250) + "x"] {
      expect court.registrar.post("/judges/a/recusals", recusal_form([1], reason)).status() == 400
    }

    expect court.recuse("z", [1]).status() == 404
    for other in [court.auditor, court.typist] {
      expect other.post("/judges/a/recusals", recusal_form([1])).status() == 403
    }

    for path in ["/judges/a/cases", "/recusals"] { expect court.typist.get(path).status() == 403 }

    expect court.judge_of(1) == "a" and court.auditor.get("/recusals").int_at("items.size") == 0
    largest = recusal_form(List.filled(1_000, 1), "é".repeat(250))
    expect court.registrar.post("/judges/a/recusals", largest).status() == 200
  })
}

// The first deck gives a and b 8 turns each, and the second another 8.
test "two recusals and a withdrawal at the same time give back just the turn that the case took" {
  set_time_limit(120s)
  with_server(() => {
    court = open_court(["a"])
    court.set_judge("b", "full", ["Ann"])
    for i in 1..=3 { _ = court.file("Ann v Firm {i}") }

    pass_a_day()
    statuses = simulate(only: [], () => tasks.map_index(3, at => {
      reply = if at == 0 {
        court.typist.post("/cases/2/withdraw", "")
      } else {
        court.recuse("a", [2])
      }

      reply.status()
    }))

    expect statuses.sorted() is [200, 200, 409] | [200, 409, 409] and statuses[0] == 200
    expect court.auditor.get("/recusals").int_at("items.size")
      == statuses.count(it => it == 200) - 1
    expect court.second_deck_with("c", "half") == `{"a":14,"b":16,"c":4}`
  })
}

// Replays each finished civil deck, and returns the judges that their draws gave this case.
fn replayed_judges(court: Court, number: Int) -> List<Text> {
  var judges = List<Text>()
  for deck in 1..court.auditor.get("/decks/civil").int_at("open.number") {
    replay = json.parse(court.auditor.get("/decks/civil/{deck}").body)
    expect replay.at("matches").bool()
    for draw in replay.at("draws").items() {
      if draw.at("case").int() == number { judges.push(draw.at("judge").text()) }
    }
  }

  judges
}

test "a case is recused from each new judge until nobody is left, and every deck still matches" {
  with_server(() => {
    court = open_court_with_counsel()
    _ = court.file_for("a", "Ann v Bo")
    close_first_day(court)
    var had = List<Text>()
    for outcome in ["drawn", "drawn", "referred []"] {
      had.push(court.judge_of(1))
      expect court.recuse(court.judge_of(1), [1]).status() == 200
      pass_a_day()
      expect court.outcome_of(1) == outcome
      expect kept_from(court, 1) == "{json.encode(had)} {json.encode(had.sorted())}"
    }

    expect court.registrar.get("/referrals").text_at("items.0.referral.reason")
      == "no_eligible_judge"
    court.set_judge("d", "full")
    expect court.rule_on(1, none).status() == 200
    pass_a_day()
    expect court.outcome_of(1) == "drawn" and court.judge_of(1) == "d"
    expect kept_from(court, 1) == json.encode(had) + ` ["a","b","c"]`
    expect replayed_judges(court, 1) == had and had.sorted() == ["a", "b", "c"]
  })
}

test "a recusal bars the judge from the dispute, but their other cases stay until they're named" {
  with_server(() => {
    court = open_court_with_counsel()
    _ = court.file_for("a", "Ann v Bo")
    _ = court.file("Ann v Bo & Cy")
    _ = court.file_for("a", "Ann v Di")
    close_first_day(court)
    expect court.recuse("a", [1]).status() == 200
    expect court.cases_of("a") == [(2, true), (3, false)]

    _ = court.file("Bo & Ed v Ann")
    pass_a_day()
    expect court.outcome_of(1) == "drawn" and court.outcome_of(4) == "related 1"
    expect kept_from(court, 4) == `- ["a"]` and court.judge_of(2) == "a"
  })
}

test "a withdrawn copy doesn't take a case back to its recused judge" {
  with_server(() => {
    court = open_court_with_counsel()
    for _ in 0..2 { _ = court.file_for("a", "Ann v Bo") }

    close_first_day(court)
    court.withdraw(1)
    expect court.recuse("a", [2]).status() == 200
    pass_a_day()
    expect court.outcome_of(2) == "drawn" and court.judge_of(2) is "b" | "c"

    judge = court.judge_of(2)
    court.withdraw(2)
    _ = court.file("Ann v Bo")
    pass_a_day()
    expect court.outcome_of(3) == "refiled 2" and court.judge_of(3) == judge
  })
}

test "withdrawing a recused case doesn't lift the recusal, or give its turn back again" {
  with_server(() => {
    court = open_court_with_counsel()
    _ = court.file_for("a", "Ann v Bo")
    close_first_day(court)
    for id in ["b", "c"] { court.set_judge(id, "on_leave") }

    expect court.recuse("a", [1]).status() == 200
    court.withdraw(1)
    _ = court.file("Ann v Bo & Cy")
    pass_a_day()
    expect court.outcome_of(1) == "withdrawn" and kept_from(court, 1) == `["a"] ["a"]`
    expect court.reason_for(2) == "no_eligible_judge"

    // Judge a is owed the first deck's 8 turns again, so the second has just that many cards.
    expect court.second_deck_with("b", "on_leave") == `{"a":8}`
  })
}

test "a recusal's dispute goes by the formal parties at each closing, and widens if it's withdrawn" {
  with_server(() => {
    court = open_court_with_counsel()
    _ = court.file_for("a", "Ann v United States")
    _ = court.file("Ann v United States & Di")
    close_first_day(court)
    expect court.recuse("a", [1]).status() == 200 and court.cases_of("a") == [(2, true)]

    court.list_formal(["United States"])
    expect court.cases_of("a") == [(2, false)]
    _ = court.file("The United States v ANN")
    _ = court.file("Ann v United States & Ed")
    pass_a_day()
    expect kept_from(court, 3) == `- ["a"]` and kept_from(court, 4) == "- []"

    court.withdraw(1)
    expect court.cases_of("a")[0] == (2, true)
  })
}

test "a party stops pointing to a judge once all of its cases are recused from them" {
  recused: List<Int> = if each(true, false) { [1, 2] } else { [each(1, 2)] }
  with_server(() => {
    court = open_court_with_counsel()
    for _ in 0..2 { _ = court.file_for("a", "Ann v Bo") }

    close_first_day(court)
    expect court.recuse("a", recused).status() == 200
    _ = court.file_related("Ann v Cy", recused[0])
    pass_a_day()
    expect court.outcome_of(3) == if recused.size == 2 { "related 1" } else { "referred {recused}" }
  })
}

test "whatever fails, a recusal is saved whole or not at all, and a retry doesn't repeat it" {
  set_time_limit(120s)
  with_server(() => {
    court = open_court(["a"])
    for case_type in ["civil", "criminal"] { _ = court.file("Ann v {case_type}", case_type) }

    pass_a_day()
    registrar = court.registrar.with_header("idempotency-key", "once")
    reply = simulate(() => registrar.post("/judges/a/recusals", recusal_form([1, 2])))
    wait(2m)
    saved = court.auditor.get("/recusals").int_at("items.size")
    expect court.cases_of("a").size == 2 - 2 * saved
    if reply.end is :status(200) { expect saved == 1 }

    expect registrar.post("/judges/a/recusals", recusal_form([1, 2])).status() == 200
    expect court.auditor.get("/recusals").int_at("items.size") == 1 and court.cases_of("a") == []
  })
}

test "a case that's recused during its own closing goes to the next one" {
  with_server(() => {
    court = open_court(["a", "b"])
    for i in 1..=100 { _ = court.file("Ann v Firm {i}") }

    move_clock(8h)
    while court.judge_of(1) == "waiting" { wait(2ms) }
    move_clock(-1h)
    first = court.judge_of(1)
    expect court.judge_of(100) == "waiting"
    expect court.recuse(first, [1]).text_at("day") == "2027-03-02"

    for _ in 0..2 { pass_a_day() }
    expect court.auditor.get("/lists/2027-03-01").text_at("items.0.outcome.judge") == first
    expect court.judge_of(1) == if first == "a" { "b" } else { "a" }
  })
}
