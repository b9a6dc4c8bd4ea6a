import server/scenarios
import ./scenes { Court, open_court, open_court_with_counsel, pass_a_day, with_server }

with scenarios

fn Court.file_all(self, captions: [Str]) {
  for caption in captions { _ = @file(caption) }
}

fn Court.outcomes_of(self, numbers: [Int]) -> List<Text> {
  numbers.map(number => @outcome_of(number))
}

test "a bank's foreclosures are drawn, though each names a listed party" {
  with_server(() => {
    court = open_court(["a", "b", "c"])
    court.list_formal(["United States"])
    for n in 1..=12 { _ = court.file("First Bank v Owner {n} & United States") }

    _ = court.file("First Bank v Owner 1")
    pass_a_day()
    for number in 1..=12 { expect court.outcome_of(number) == "drawn" }

    expect List.filled_by(12, at => court.judge_of(at + 1)).any(it => it != court.judge_of(1))
    expect court.outcome_of(13) == "related 1"
  })
}

test "a listed name that's alone is shared, but has no say in a relation" {
  with_server(() => {
    court = open_court_with_counsel()
    court.list_formal(["United States"])
    _ = court.file_for("a", "United States v Ann Lee")
    _ = court.file("United States v Ann Lee & Bo Ray")
    _ = court.file_related("United States v Cy Fox", 1)
    _ = court.file_for("b", "Di Orr v Ed Poe")
    _ = court.file_related("United States v Di Orr", 4)
    pass_a_day()
    expect court.outcomes_of([2, 3, 5]) == ["related 1", "referred [1]", "related 4"]
    expect court.registrar.get("/referrals").text_at("items.0.referral.reason")
      == "unconfirmed_relation"
  })
}

test "adding a party beside a listed name, or dropping one, doesn't win a refiling a new judge" {
  with_server(() => {
    court = open_court(["a", "b", "c"])
    court.list_formal(["United States"])
    court.file_all(["Ann Lee v United States", "Bo Ray v United States & Cy Fox"])
    pass_a_day()
    for number in 1..=2 { court.withdraw(number) }

    court.file_all(["Ann Lee v United States & Di Orr", "Bo Ray v United States"])
    pass_a_day()
    expect court.outcomes_of([3, 4]) == ["refiled 1", "refiled 2"]
  })
}

test "a closing uses the list as it then stands, and a listed name still bars a judge" {
  with_server(() => {
    court = open_court(["b", "c"])
    court.set_judge("a", "full", ["United States"])
    court.file_all([
      "Bank v United States",
      "Bank v Ann Lee & United States",
      "County v Bo Ray & United States",
    ])
    court.list_formal(["UNITED STATES"])
    pass_a_day()
    expect court.outcomes_of([1, 2, 3]) == ["drawn", "drawn", "drawn"]
    for number in 1..=3 { expect court.conflicted_in(number) == ["a"] }

    court.list_formal([])
    _ = court.file("County v Cy Fox & United States")
    pass_a_day()
    expect court.outcome_of(4) == "related 3"
  })
}

test "a name that matches a listed one is listed under all of its spellings" {
  listed = each("Fannie-Mae", "FannieMae", "Mae, Fannie")
  with_server(() => {
    court = open_court(["a", "b", "c"])
    court.list_formal([listed])
    court.file_all(["Bank v Ann & Fannie-Mae", "Bank v Bo & Fannie-Mae", "Cy v Fannie-Mae"])
    _ = court.file("Cy & Di v Fannie-Mae & John Doe")
    _ = court.file_related("Ed v Fannie-Mae", 1)
    pass_a_day()
    expect court.outcomes_of([2, 3, 4, 5]) == ["drawn", "drawn", "related 3", "referred [1]"]
  })
}

test "a ruling doesn't join two cases that the list has parted since" {
  with_server(() => {
    court = open_court_with_counsel()
    _ = court.file_for("a", "Bank v Ann & MERS")
    _ = court.file_for("b", "Bank v Bo")
    joined = court.file("Bank v Bo & MERS")
    pass_a_day()
    expect court.rule_on(joined, 1).status() == 200
    court.list_formal(["MERS"])
    pass_a_day()
    expect court.outcome_of(joined) == "related 2"
  })
}

test "a case whose ruling has lapsed is referred again, if two other judges have its dispute" {
  with_server(() => {
    court = open_court_with_counsel()
    _ = court.file_for("a", "Bank v Ann & MERS")
    _ = court.file_for("b", "Bank v Bo")
    _ = court.file_for("c", "Bank v Cy")
    joined = court.file("Bank v Bo & Cy & MERS")
    pass_a_day()
    expect court.rule_on(joined, 1).status() == 200
    court.list_formal(["MERS"])
    pass_a_day()
    expect court.outcome_of(joined) == "referred [2,3]"
  })
}

test "a ruling that has lapsed doesn't count against a related_to, and still counts for one" {
  (plaintiffs, chosen, outcome) =
    each(("Bank & Flo", 2, "related 1"), ("Bank", 2, "referred [1]"), ("Bank", 1, "related 1"))
  with_server(() => {
    court = open_court_with_counsel()
    _ = court.file_for("a", "{plaintiffs} v Al & MERS")
    _ = court.file_for("b", "Bank v Cy & United States")
    joined = court.file_related("{plaintiffs} v Di & MERS & United States", 1)
    pass_a_day()
    expect court.registrar.get("/referrals").contains("several_earlier_judges")

    expect court.rule_on(joined, chosen).status() == 200
    court.list_formal(["MERS", "United States"])
    pass_a_day()
    expect court.outcome_of(joined) == outcome
    expect court.registrar.get("/referrals").contains("unconfirmed_relation")
      == (outcome == "referred [1]")
  })
}
