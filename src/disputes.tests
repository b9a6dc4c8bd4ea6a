import server/scenarios
import ./scenes { Court, open_court, pass_a_day, with_server }

with scenarios

const many_judges: List<Str> = ["a", "b", "c", "d", "e", "f", "g", "h"]

// Files a case, has it dealt and withdraws it. Returns its judge.
fn try_luck(court: Court, caption: Str, case_type: Str = "civil", lawyers: [Str] = []) -> Text {
  number = court.file(caption, case_type, lawyers)
  pass_a_day()
  court.withdraw(number)
  court.judge_of(number)
}

test "a refiled case returns to its judge, however it's disguised" {
  with_server(() => {
    court = open_court(many_judges)
    original = try_luck(court, "Ann Lee & Bo v Acme")
    expect try_luck(court, "Bo & LEE, Ann v The A.C.M.E. Co.") == original
    expect court.outcome_of(2) == "refiled 1"
    expect try_luck(court, "Ann Lee & Bo v Acme", case_type: "criminal") == original
    expect try_luck(court, "Acme v Bo") == original
    expect try_luck(court, "Ann Lee & Cy v Acme & Zed") == original

    court.set_judge(original, "on_leave")
    expect try_luck(court, "Ann Lee & Bo v Acme") == original
  })
}

test "disqualifying the judge wins one new draw, and only while the conflict lasts" {
  with_server(() => {
    court = open_court(many_judges)
    original = try_luck(court, "Ann v Acme")
    court.set_judge(original, "full", ["Lu Wong"])
    second = try_luck(court, "Ann v Acme", lawyers: ["Lu Wong"])
    expect second != original and court.outcome_of(2) == "drawn"
    expect try_luck(court, "Ann v Acme", lawyers: ["Lu Wong"]) == second
    expect try_luck(court, "Ann v Acme") == original

    court.set_judge(original, "retired")
    expect try_luck(court, "Ann v Acme") == second
  })
}

test "copies that are filed on one day all go to one judge" {
  with_server(() => {
    court = open_court(many_judges)
    for _ in 0..4 { _ = court.file("Ann v Acme") }

    pass_a_day()
    for number in 2..=4 {
      expect court.judge_of(number) == court.judge_of(1) and court.outcome_of(number) == "related 1"
    }
  })
}

test "cases that only share one side are drawn apart" {
  with_server(() => {
    court = open_court(many_judges)
    for caption in ["State v Ann", "State v Bo", "State & Cy v Di", "State & Cy v Ed"] {
      _ = court.file(caption, "criminal")
    }

    pass_a_day()
    for number in 1..=4 { expect court.outcome_of(number) == "drawn" }
  })
}

test "borrowing a party from another judge's case doesn't move a case to them" {
  with_server(() => {
    court = open_court(["a"])
    expect try_luck(court, "Ann v Decoy") == "a"
    court.set_judge("a", "on_leave")
    court.set_judge("b", "full")
    expect try_luck(court, "Ann v Acme") == "b"

    court.set_judge("a", "full")
    expect try_luck(court, "Ann v Acme & Decoy") == "withdrawn"
    expect court.outcome_of(3) == "referred [1,2]"
  })
}

test "a landlord's evictions are drawn, though each names all other occupants" {
  with_server(() => {
    court = open_court(["a", "b", "c"])
    for n in 1..=12 {
      _ = court.file("Oak Property LLC v Tenant {n} & All Other Occupants")
    }

    pass_a_day()
    for number in 1..=12 { expect court.outcome_of(number) == "drawn" }

    expect List.filled_by(12, at => court.judge_of(at + 1)).any(it => it != court.judge_of(1))
  })
}

test "John Doe doesn't join two cases, but Samuel Doe does" {
  with_server(() => {
    court = open_court(["a", "b", "c"])
    _ = court.file("United States v Ann Lee & John Doe")
    _ = court.file("United States v Bo Ray & JOHN DOE")
    _ = court.file("Cy Fox v Di Orr & Samuel Doe")
    _ = court.file("Cy Fox v Ed Poe & Samuel Doe")
    pass_a_day()
    for number in 1..=3 { expect court.outcome_of(number) == "drawn" }

    expect court.outcome_of(4) == "related 3"
  })
}

test "a case returns to its judge without its placeholders, or if a side has nothing else" {
  with_server(() => {
    court = open_court(["a", "b", "c"])
    _ = try_luck(court, "Bank v Ann Lee & Does 1-10, inclusive")
    _ = try_luck(court, "Jane Doe v Acme")
    _ = court.file("Bank v Ann Lee")
    _ = court.file("Jane Doe v Acme & Bo Ray")
    pass_a_day()
    expect court.outcome_of(3) == "refiled 1" and court.outcome_of(4) == "refiled 2"
  })
}

test "spelling out a company's name doesn't win a new judge" {
  with_server(() => {
    court = open_court(["a", "b", "c"])
    original = try_luck(court, "Tom Ray v Zed Company")
    expect try_luck(court, "Tom Ray v Zed Co.") == original and court.outcome_of(2) == "refiled 1"
    expect court.typist.get("/cases/1").text_at("filing.defendants.0") == "Zed Company"
  })
}
