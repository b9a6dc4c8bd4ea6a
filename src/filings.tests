import tasks
import server/scenarios { move_clock, send_sigterm, start, wait }
import ./scenes { filing_form, hire, logged_in, open_court, with_server }

with scenarios

test "only its typist can see or withdraw a sealed filing" {
  with_server(() => {
    court = open_court([])
    number = court.file("Ann v Bo")
    expect court.typist.get("/cases/{number}").text_at("filing.defendants.0") == "Bo"
    for other in [hire("tom", "typist"), court.registrar, court.auditor, logged_in("admin")] {
      expect other.get("/cases/{number}").status() == 404
      refusal = if other.name == "tom" or other.name == "reg" { 404 } else { 403 }
      expect other.post("/cases/{number}/withdraw", "").status() == refusal
    }

    expect court.typist.get("/cases/{number}").text_at("status") == "waiting"
    expect court.typist.post("/cases/{number}/withdraw", "").text_at("status") == "withdrawn"
    expect court.typist.post("/cases/{number}/withdraw", "").status() == 409
  })
}

test "a filing needs a typist, a known type and a plaintiff, and can't ask for a judge" {
  with_server(() => {
    court = open_court(["a"])
    expect court.registrar.post("/cases", filing_form("Ann v Bo")).status() == 403
    for body in [
      filing_form("Ann v Bo", "maritime"),
      filing_form("Ann v ?"),
      filing_form("Ann v Bo", related_to: 1),
      `{"case_type":"civil","plaintiffs":[]}`,
      `{"case_type":"civil","plaintiffs":["Ann"],"judge":"a"}`,
    ] {
      expect court.typist.post("/cases", body).status() == 400
    }
  })
}

// A scene starts just after 09:00 UTC on 1 March.
test "a filing that comes after closing is for the next day" {
  with_server(() => {
    typist = open_court([]).typist
    expect typist.post("/cases", filing_form("Ann v Bo")).text_at("day") == "2027-03-01"
    move_clock(8h)
    expect typist.post("/cases", filing_form("Cy v Di")).text_at("day") == "2027-03-02"
  })
}

test "the settings say when the day ends" {
  with_server(() => {
    typist = open_court([]).typist
    send_sigterm()
    start(["TIME_ZONE=Asia/Tokyo", "CLOSING_TIME=18:00"])
    expect typist.post("/cases", filing_form("Ann v Bo")).text_at("day") == "2027-03-02"
  })
}

test "a day keeps the closing time that it had at its first case" {
  with_server(() => {
    court = open_court(["a", "b", "c"])
    _ = court.file("Ann v Bo")
    send_sigterm()
    start(["CLOSING_TIME=20:00"])
    _ = court.file("Cy v Di")

    move_clock(7h + 58m)
    wait(10s)
    for number in 1..=2 { expect court.judge_of(number) == "waiting" }

    wait(3m)
    for number in 1..=2 { expect court.outcome_of(number) == "drawn" }

    expect court.typist.post("/cases", filing_form("Ed v Flo")).text_at("day") == "2027-03-02"
  })
}

test "a typist may enter 5,000 cases for a day, counting those that were withdrawn" {
  run_as_written()
  set_time_limit(5m)
  with_server(() => {
    court = open_court(["a", "b", "c"])
    for n in 1..=5_000 { _ = court.file("Ann v Firm {n}") }

    court.withdraw(1)
    refusal = court.typist.post("/cases", filing_form("Bo v Cy"))
    expect refusal.status() == 409 and refusal.contains("too_many_filings")
    accepted = hire("tom", "typist").post("/cases", filing_form("Bo v Cy"))
    expect accepted.status() == 201 and accepted.int_at("number") == 5_001
  })
}

test "a name may have 600 bytes with its signs spelled out, not counting filler words" {
  with_server(() => {
    typist = open_court(["a", "b", "c"]).typist
    for (ending, status) in [("xxxxxx", 201), ("xxxxxx, Inc.", 201), ("xxxxxxx", 400)] {
      expect typist.post("/cases", filing_form("{"ﷺ".repeat(18)}{ending} v Bo")).status() == status
    }
  })
}

test "typists who file at the same time get different numbers" {
  with_server(() => {
    typists = [open_court([]).typist, hire("tom", "typist")]
    numbers = simulate(only: [], () => tasks.map_index(4, i => {
      typists[i % 2].post("/cases", filing_form("Ann v {i}")).int_at("number")
    }))

    expect numbers.sorted() == [1, 2, 3, 4]
  })
}
