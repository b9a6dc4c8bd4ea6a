import time
import server/scenarios
import ./cases { Case, Filing }
import ./scenes { open_court, pass_a_day, with_server }
import ./stamp { Stamp }

test "an auditor replays a finished deck, and sees only the commitment of an open one"
    with scenarios {
  with_server(() => {
    court = open_court(["a", "b"])
    court.set_judge("c", "half", ["Ann"])
    _ = court.file("Ann v Bo")
    pass_a_day()
    promised = court.auditor.get("/decks/civil").text_at("open.commitment")
    expect court.auditor.get("/decks/civil").body
      == `{"open":{"number":1,"commitment":"` + promised + `"},"finished":[],"next":null}`
    expect court.auditor.get("/decks/civil/1").status() == 404

    for i in 0..20 { _ = court.file("Ann v Firm {i}") }

    pass_a_day()
    replayed = court.auditor.get("/decks/civil/1")
    expect replayed.json_at("matches") == "true" and replayed.text_at("commitment") == promised
    expect replayed.json_at("counts") == `{"a":8,"b":8,"c":4}`
    for at in 0..replayed.int_at("draws.size") {
      expect replayed.text_at("draws.{at}.judge") == court.judge_of(at + 1)
    }

    for other in [court.registrar, court.typist] {
      expect other.get("/decks/civil").status() == 403
        and other.get("/decks/civil/1").status() == 403
    }
  })
}

test "a replay notices a case that doesn't have the judge who was drawn" {
  var only_a = deck.Deck(1, "seed", Map.of_pairs([("a", 2)]))
  _ = only_a.draw(1, Set())
  judge = each("a", "b")
  var state = State {}
  state.cases.insert(1, Case {
    filing: Filing { case_type: "civil", plaintiffs: ["Ann"], defendants: [], lawyers: [] },
    typist_id: "tia",
    entered: Stamp { by: "tia", at: Moment.epoch() },
    day: time.date(Moment.epoch()),
    outcome: :drawn(Drawn { judge, deck: 1, skipped: [] }),
  })

  expect replay_of(state, only_a.finish()).matches == (judge == "a")
}
