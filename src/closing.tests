import tasks
import server/scenarios { move_clock, power_loss, start, wait }
import ./scenes { filing_form, hire, open_court, pass_a_day, with_server }

with scenarios

test "at closing, and not before, each case gets a judge and is unsealed" {
  with_server(() => {
    court = open_court(["a", "b"])
    for i in 1..=45 { expect court.file("Ann v Firm {i}") == i }

    move_clock(7h + 58m)
    wait(10s)
    expect court.judge_of(1) == "waiting" and court.registrar.get("/cases/1").status() == 404

    wait(3m)
    for number in 1..=45 { expect court.judge_of(number) is "a" | "b" }

    expect court.auditor.get("/cases/1").text_at("status") == "assigned"
    expect hire("tom", "typist").get("/cases/1").status() == 404
  })
}

test "a judge gets no case while they're on leave or retired, or have a conflict with anyone in it" {
  with_server(() => {
    court = open_court(["a"])
    court.set_judge("b", "on_leave")
    court.set_judge("c", "retired")
    court.set_judge("d", "full", ["Acme, Inc.", "Lu Wong"])
    for i in 0..6 {
      _ = court.file("ACME v {i}")
      _ = court.file("Firm {i} v The Acme Co.")
      _ = court.file("Ann v {i}", lawyers: ["Wong, Lu"])
    }

    pass_a_day()
    for number in 1..=18 { expect court.judge_of(number) == "a" }
  })
}

test "a case that no judge can take is referred, and one that was withdrawn isn't dealt" {
  with_server(() => {
    court = open_court([])
    court.set_judge("a", "full", ["Acme"])
    (conflicted, withdrawn) = (court.file("Ann v Acme"), court.file("Ann v Bo"))
    court.withdraw(withdrawn)
    pass_a_day()
    expect court.judge_of(conflicted) == "referred" and court.judge_of(withdrawn) == "withdrawn"
  })
}

test "a closing that was missed while the server was down is made when it starts" {
  with_server(() => {
    court = open_court(["a"])
    number = court.file("Ann v Bo")
    power_loss()
    move_clock(72h)
    start([])
    wait(10s)
    expect court.judge_of(number) == "a"
  })
}

test "setting the clock back doesn't reopen a day" {
  with_server(() => {
    court = open_court(["a"])
    _ = court.file("Ann v Bo")
    pass_a_day()
    move_clock(-24h)
    expect court.typist.post("/cases", filing_form("Cy v Di")).text_at("day") == "2027-03-02"
  })
}

test "setting the clock back during a closing doesn't reopen its day, or stop it for good" {
  with_server(() => {
    court = open_court([])
    for i in 1..=100 { _ = court.file("Ann v Firm {i}") }

    move_clock(8h)
    while court.judge_of(1) == "waiting" { wait(2ms) }
    move_clock(-1h)
    expect court.judge_of(1) == "referred" and court.judge_of(100) == "waiting"

    court.set_judge("a", "full")
    ruled_for = court.rule_on(1, none).text_at("day")
    filed_for = court.typist.post("/cases", filing_form("Cy v Di")).text_at("day")
    for _ in 0..2 { pass_a_day() }

    expect court.registrar.get("/lists/2027-03-01").int_at("items.size") == 100
    expect ruled_for == "2027-03-02" and filed_for == "2027-03-02"
    for number in [1, 100, 101] { expect court.judge_of(number) == "a" }
  })
}

test "a conflict with a placeholder bars a judge, even beside a real name" {
  with_server(() => {
    court = open_court([])
    court.set_judge("a", "full", ["John Doe"])
    number = court.file("State v Ann Lee & John Doe")
    pass_a_day()
    expect court.judge_of(number) == "referred"
  })
}

test "spelling out a company's name doesn't hide a conflict" {
  with_server(() => {
    court = open_court(["c"])
    court.set_judge("a", "full", ["Acme Corp."])
    court.set_judge("b", "full", ["Acme Incorporated"])
    number = court.file("Ann Lee v Acme Corporation")
    pass_a_day()
    expect court.conflicted_in(number) == ["a", "b"]
    expect court.outcome_of(number) == "drawn" and court.judge_of(number) == "c"
  })
}

// The first deck gives a and b 8 turns each, and the second another 8.
test "a case that's withdrawn twice at once gives back just the turn that it took" {
  set_time_limit(120s)
  is_dealt = each(false, true)
  with_server(() => {
    court = open_court(["a"])
    court.set_judge("b", "full", ["Ann"])
    for i in 1..=3 { _ = court.file("Ann v Firm {i}") }

    if is_dealt { pass_a_day() }
    statuses = simulate(only: [], () => {
      tasks.map_index(2, _ => court.typist.post("/cases/2/withdraw", "").status())
    })

    expect statuses.sorted() == [200, 409]
    pass_a_day()
    expect court.second_deck_with("c", "half") == `{"a":14,"b":16,"c":4}`
  })
}

// The first deck gives a and b 8 turns each, and adding c starts a second one with another round.
test "a related case takes one of its judge's turns, and withdrawing it gives that back" {
  with_server(() => {
    court = open_court(["a"])
    court.set_judge("b", "full", ["Ann"])
    for _ in 0..7 { _ = court.file("Ann v Acme") }

    pass_a_day()
    for number in 5..=7 { court.withdraw(number) }

    // Judge a has four live cases, and b has none, however many of their cards were skipped.
    expect court.second_deck_with("c", "half") == `{"a":12,"b":16,"c":4}`
  })
}
