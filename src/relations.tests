import server/scenarios
import ./scenes { open_court, open_court_with_counsel, pass_a_day, with_server }

with scenarios

test "a related case follows its earlier judge, unless they have a conflict" {
  with_server(() => {
    court = open_court(["a", "b", "c"])
    first = court.file_before("a", ["b", "c"], "Ann v Acme")
    court.set_judge("a", "quarter", ["Di"])
    (related, conflicted) =
      (court.file_related("Cy v Acme", first), court.file_related("Di v Acme", first))
    pass_a_day()
    expect court.outcome_of(related) == "related {first}" and court.judge_of(related) == "a"
    expect court.outcome_of(conflicted) == "drawn" and court.judge_of(conflicted) != "a"
  })
}

test "a case can follow one that was entered earlier the same day" {
  with_server(() => {
    court = open_court(["a", "b", "c"])
    first = court.file("Ann v Acme")
    second = court.file_related("Bo v Acme", first)
    pass_a_day()
    expect court.outcome_of(second) == "related 1"
      and court.judge_of(second) == court.judge_of(first)
  })
}

test "a typist can't pick a judge by naming one of their cases" {
  with_server(() => {
    court = open_court(["a", "b"])
    wanted = court.file_before("a", ["b"], "State v Ann")
    _ = court.file_before("b", ["a"], "State v Bo")
    (stranger, prosecution) =
      (court.file_related("Cy v Di", wanted), court.file_related("State v Ed", wanted))
    pass_a_day()
    expect court.outcome_of(stranger) == "referred [1]"
      and court.outcome_of(prosecution) == "referred [1]"

    expect court.rule_on(stranger, none).status() == 200
    expect court.rule_on(prosecution, wanted).status() == 200
    pass_a_day()
    expect court.outcome_of(stranger) == "drawn"
    expect court.outcome_of(prosecution) == "related 1" and court.judge_of(prosecution) == "a"
  })
}

test "a refiling can't escape by naming another judge's case" {
  with_server(() => {
    court = open_court(["a", "b"])
    original = court.file_before("a", ["b"], "Ann v Acme")
    court.withdraw(original)
    wanted = court.file_before("b", ["a"], "Ann v Zed")
    again = court.file_related("Ann v Acme", wanted)
    pass_a_day()
    expect court.outcome_of(again) == "refiled {original}"
  })
}

test "a case isn't parted from an earlier one that's still to get its judge" {
  with_server(() => {
    court = open_court([])
    court.set_judge("a", "full", ["Ann"])
    (referred, dropped) = (court.file("Ann v Acme"), court.file("Cy v Di"))
    court.withdraw(dropped)
    (waits, free) =
      (court.file_related("Bo v Acme", referred), court.file_related("Ed v Di", dropped))
    pass_a_day()
    expect court.outcome_of(waits) == "referred [1]" and court.outcome_of(free) == "drawn"

    court.set_judge("b", "full")
    expect court.rule_on(referred, none).status() == 200
    expect court.rule_on(waits, referred).status() == 200
    pass_a_day()
    expect court.judge_of(referred) == "b" and court.judge_of(waits) == "b"
  })
}

test "a shared placeholder doesn't confirm a relation" {
  with_server(() => {
    court = open_court(["a", "b", "c"])
    first = court.file("Jane Doe v Acme")
    second = court.file_related("Jane Doe v Zed", first)
    pass_a_day()
    expect court.outcome_of(first) == "drawn" and court.outcome_of(second) == "referred [1]"
    expect court.registrar.get("/referrals").text_at("items.0.referral.reason")
      == "unconfirmed_relation"
  })
}

test "a party who has had another judge under other punctuation doesn't confirm a relation" {
  with_server(() => {
    court = open_court(["a", "b"])
    wanted = court.file_before("a", ["b"], "Ann v Wal-Mart")
    _ = court.file_before("b", ["a"], "Bo v Walmart")
    steered = court.file_related("Cy v Wal-Mart", wanted)
    pass_a_day()
    expect court.outcome_of(steered) == "referred [1]"
  })
}

test "a typist can't pick between the judges of two parties" {
  (named, judge) = each((1, "a"), (2, "b"))
  with_server(() => {
    court = open_court_with_counsel()
    _ = court.file_for("a", "Eve v Gus")
    _ = court.file_for("b", "Flo v Hal")
    joined = court.file_related("Eve v Flo", named)
    pass_a_day()
    expect court.outcome_of(joined) == "referred [{named}]"
    expect court.registrar.get("/referrals").text_at("items.0.referral.reason")
      == "unconfirmed_relation"

    expect court.rule_on(joined, named).status() == 200
    pass_a_day()
    expect court.outcome_of(joined) == "related {named}" and court.judge_of(joined) == judge
  })
}

test "a party whose only judge has retired doesn't stand in a relation's way" {
  with_server(() => {
    court = open_court_with_counsel()
    _ = court.file_for("a", "Eve v Gus")
    _ = court.file_for("b", "Flo v Hal")
    pass_a_day()
    court.set_judge("b", "retired")
    joined = court.file_related("Eve v Flo", 1)
    pass_a_day()
    expect court.outcome_of(joined) == "related 1"
  })
}
