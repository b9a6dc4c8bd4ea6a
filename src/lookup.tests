import server/scenarios { anonymous }
import ./scenes { Court, logged_in, open_court, pass_a_day, with_server }

with scenarios

test "a whole name finds its cases of every type, and part of one finds none" {
  with_server(() => {
    court = open_court(["a", "b", "c"])
    _ = court.file("Ann Lee v Acme, Inc.")
    _ = court.file("Bo Ray v Cy Fox")
    _ = court.file("ACME v Di Orr", "criminal")
    _ = court.file("Ed Poe v Acme Tools")
    pass_a_day()
    expect court.look_up("acme corporation") == [1, 3]
    expect court.look_up("Lee, Ann") == [1]
    expect court.lookup_page("Ann").body == `{"items":[],"next":null,"total":0}`
  })
}

test "a lawyer's cases are found, and once each however often they have the name" {
  with_server(() => {
    court = open_court(["a", "b", "c"])
    for caption in ["Ann v Bo", "Jose Ruiz v Cy"] {
      _ = court.file(caption, lawyers: ["José Ruiz"])
    }

    pass_a_day()
    expect court.look_up("RUIZ, JOSÉ") == [1, 2]
  })
}

test "a name with a mark finds each of its spellings, in one list" {
  with_server(() => {
    court = open_court(["a", "b", "c"])
    for caption in ["Ann v Wal-Mart", "Bo v Walmart", "Cy v Wal Mart", "Di v Wal-Mart & Walmart"] {
      _ = court.file(caption)
    }

    pass_a_day()
    for limit in 1..=5 {
      expect court.look_up("Wal-Mart", limit) == [1, 2, 3, 4]
      expect court.look_up("Walmart", limit) == [1, 2, 4]
      expect court.look_up("Wal Mart", limit) == [1, 3, 4]
    }
  })
}

test "a lookup has README.md's limits on marks and unmarked initials" {
  with_server(() => {
    court = open_court(["a", "b", "c"])
    for defendant in ["Co-Star", "Plan B L L C", "J R O Neil Plan B L L C", "Wal-Mart,Inc."] {
      _ = court.file("Ann v {defendant}")
    }

    pass_a_day()
    expect court.look_up("Star Inc.") == [1] and court.look_up("Plan B") == [2]
    expect court.look_up("JR O Neil Plan B") == [] and court.look_up("Walmart Inc.") == []
  })
}

test "formal parties and placeholders can be looked up" {
  with_server(() => {
    court = open_court(["a", "b", "c"])
    court.list_formal(["United States"])
    _ = court.file("Bank v Ann & United States & John Doe")
    _ = court.file("Bank v Bo & United States")
    pass_a_day()
    expect court.look_up("United States") == [1, 2]
    expect court.look_up("John Doe") == [1]
  })
}

const spellings: List<Text> = [
  "J.R. Ewing",
  "Ewing, J. R.",
  "R.J. Ewing",
  "AT&T",
  "ATT",
  "A+B",
  "A B",
  "100% Co",
  "Søren",
  "Soren",
  "So\u{0}ren",
  "Sor\nen",
  " Soren ",
  "The Limited, Inc.",
  "The Limited",
  "The Company, Inc.",
  "The",
  "John-Doe",
  "Doe, John",
  "JohnDoe",
  "Does 1-10",
  "مُحَمَّد",
  "محمد",
  "ﷺ",
]

test "a name finds just the cases that it bars a judge from as a conflict" {
  with_server(() => {
    court = open_court([])
    for at, name in spellings {
      court.set_judge("j{at}", "full", [name])
      _ = court.file("Firm {at} v Bo & {name}")
    }

    pass_a_day()
    numbers = List.filled_by(spellings.size, at => at + 1)
    conflicted = numbers.map(number => court.conflicted_in(number))
    for at, name in spellings {
      barred_from = numbers.filter(number => conflicted[number - 1].has("j{at}"))
      expect barred_from.has(at + 1) and court.look_up(name) == barred_from
    }
  })
}

// Also checks that each case is just as its own route gives it.
fn statuses_found(court: Court, name: Str) -> List<Text> {
  json.parse(court.lookup_page(name).body).at("items").items().map(case => {
    expect case.json() == court.registrar.get("/cases/{case.at("number").int()}").body
    case.at("status").text()
  })
}

test "each case is shown as it stands now" {
  with_server(() => {
    court = open_court([])
    for id in ["a", "b", "c"] { court.set_judge(id, "full", ["Lu Wong"]) }
    for defendant in ["Bo", "Cy", "Di"] { _ = court.file("Ann v {defendant}") }

    _ = court.file("Ann v Ed", lawyers: ["Lu Wong"])
    pass_a_day()
    court.withdraw(2)
    former = court.judge_of(3)
    expect court.recuse(former, [3]).status() == 200
    expect court.look_up("Ann") == [1, 2, 3, 4]
    expect statuses_found(court, "Ann") == ["assigned", "withdrawn", "waiting", "referred"]

    pass_a_day()
    expect statuses_found(court, "Ann") == ["assigned", "withdrawn", "assigned", "referred"]
    expect court.lookup_page("Ann").text_at("items.2.judge") != former

    expect court.rule_on(4, none).status() == 200
    expect statuses_found(court, "Ann") == ["assigned", "withdrawn", "assigned", "waiting"]
  })
}

test "a sealed filing is neither listed nor counted, even if it's withdrawn" {
  with_server(() => {
    court = open_court(["a", "b", "c"])
    _ = court.file("Ann v Bo")
    pass_a_day()
    before = court.lookup_page("Ann", limit: 1).body
    _ = court.file("Ann v Cy")
    court.withdraw(court.file("Ann v Di"))
    expect court.lookup_page("Ann", limit: 1).body == before
    for name in ["Cy", "Di"] { expect court.look_up(name) == [] }

    pass_a_day()
    expect court.look_up("Ann") == [1, 2, 3]
  })
}

test "a common name comes in pages, and each has the total" {
  set_time_limit(120s)
  with_server(() => {
    court = open_court(["a", "b", "c"])
    for n in 1..=250 { _ = court.file("State v Person {n}") }

    pass_a_day()
    pages = court.lookup_pages("State", 100)
    expect pages.map(page => page.size) == [100, 100, 50]
    expect pages.join([]) == List.filled_by(250, at => at + 1)
    expect court.registrar.get("/cases?name=State").int_at("items.size") == 200
    expect court.look_up("Person 25") == [25]
  })
}

test "a closing between two pages adds its cases at the end" {
  with_server(() => {
    court = open_court(["a", "b", "c"])
    for defendant in ["Bo", "Cy"] { _ = court.file("Ann v {defendant}") }

    pass_a_day()
    _ = court.file("Ann v Di")
    next = court.lookup_page("Ann", limit: 1).text_at("next")
    pass_a_day()
    rest = court.lookup_page("Ann", from: next)
    expect (rest.int_at("items.0.number"), rest.int_at("items.size")) == (2, 2)
    expect rest.int_at("total") == 3
  })
}

test "a lookup needs the registrar or an auditor, and a name that a filing would accept" {
  with_server(() => {
    court = open_court(["a", "b", "c"])
    for query in ["", "?name=", "?name=...", "?name={"x".repeat(201)}", "?name=Ann&limit=0"] {
      for overseer in [court.registrar, court.auditor] {
        expect overseer.get("/cases{query}").status() == 400
      }
    }

    expect court.look_up("x".repeat(200)) == []
    for other in [court.typist, logged_in("admin")] {
      expect other.get("/cases?name=Ann").status() == 403
    }

    expect anonymous().get("/cases?name=Ann").status() == 401
  })
}
