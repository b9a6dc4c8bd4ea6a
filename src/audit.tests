import time
import server/scenarios
import ./cases { Case }
import ./samples { today, waiting_case }
import ./scenes { open_court, pass_a_day, with_server }
import ./state { Entry }

test "an auditor replays a finished deck, and sees only the commitment of an open one"
    with scenarios {
  with_server(() => {
    court = open_court(["a", "b"])
    court.set_judge("c", "half", ["Ann"])
    _ = court.file("Ann v Bo")
    pass_a_day()
    promised = court.auditor.get("/decks/civil").text_at("open.commitment")
    expect court.auditor.get("/decks/civil").body
      == `{"open":{"number":1,"commitment":"` + promised + `"},"finished":[],"next":null}`
    expect court.auditor.get("/decks/civil/1").status() == 404

    for i in 0..20 { _ = court.file("Ann v Firm {i}") }

    pass_a_day()
    replayed = court.auditor.get("/decks/civil/1")
    expect replayed.json_at("matches") == "true" and replayed.text_at("commitment") == promised
    expect replayed.json_at("counts") == `{"a":8,"b":8,"c":4}`
    for at in 0..replayed.int_at("draws.size") {
      expect replayed.text_at("draws.{at}.judge") == court.judge_of(at + 1)
    }

    for other in [court.registrar, court.typist] {
      expect other.get("/decks/civil").status() == 403
        and other.get("/decks/civil/1").status() == 403
    }
  })
}

fn add_drawn(edit state: State, number: Int, drawn: Drawn, conflicted: [Text], case_type: Str) {
  state.cases.put(number, Case { ..waiting_case(["Ann"], [], case_type), outcome: :drawn(drawn) })
  state.lists.put((today, number), Entry { outcome: :drawn(drawn), conflicted })
}

type Fault =
  | none_at_all
  | another_judge
  | another_type
  | unrecorded_draw
  | recorded_twice
  | barred_without_conflict
  | conflict_not_barred
  | not_on_the_list

test "a replay notices a deck that doesn't agree with the cases and the lists" {
  var pack = deck.Deck(1, "seed", Map.of_pairs([("a", 2), ("b", 0), ("c", 0)]))
  _ = pack.draw(1, Set.of(["b"]))
  to_a = Drawn { judge: "a", deck: 1, skipped: [] }

  // Judge d is on leave, so isn't in the deck. Cases 2 and 3 are from other decks.
  var state = State {}
  add_drawn(edit state, 1, to_a, ["b", "d"], "civil")
  add_drawn(edit state, 2, to_a, [], "criminal")
  add_drawn(edit state, 3, Drawn { ..to_a, deck: 2 }, [], "civil")

  fault = each(Fault.all)
  match fault {
    :none_at_all => {}
    :another_judge => add_drawn(edit state, 1, Drawn { ..to_a, judge: "c" }, ["b"], "civil")
    :another_type => add_drawn(edit state, 1, to_a, ["b"], "criminal")
    :unrecorded_draw => add_drawn(edit state, 4, to_a, [], "civil")
    :recorded_twice => { _ = pack.draw(1, Set.of(["b"])) }
    :barred_without_conflict => add_drawn(edit state, 1, to_a, [], "civil")
    :conflict_not_barred => add_drawn(edit state, 1, to_a, ["b", "c"], "civil")
    :not_on_the_list => state.lists.remove((today, 1))
  }

  finished = pack.finish()
  expect finished.replays()
  expect replay_of(state, "civil", finished).matches == (fault is :none_at_all)
}

test "a replay of a case that was drawn twice needs both draws, each as its own day had it" {
  var pack = deck.Deck(1, "seed", Map.of_pairs([("a", 1), ("b", 1)]))
  first = pack.draw(1, Set()).judge
  (is_recorded, is_kept, is_barred) = (each(true, false), each(true, false), each(true, false))
  if is_recorded { _ = pack.draw(1, Set.of([first])) }

  var state = State {}
  second = Drawn { judge: if first == "a" { "b" } else { "a" }, deck: 1, skipped: [] }
  add_drawn(edit state, 1, second, if is_barred { [first] } else { [] }, "civil")
  former = cases.Assignment {
    judge: first,
    day: time.date(Moment.epoch() - 24h),
    outcome: :drawn(Drawn { ..second, judge: first }),
  }

  state.lists.put((former.day, 1), Entry { outcome: former.outcome, conflicted: [] })
  if is_kept {
    expect state.cases.update(1, case => case.former_judges.push(former))
  }

  expect replay_of(state, "civil", pack.finish()).matches == (is_recorded and is_kept and is_barred)
}
