// These tests break each rule in `State.rules` on purpose. The routes never do, so nothing else
// would notice if a rule were weakened or removed.
import ./dispute_record
import ./samples { signed, today, waiting_case }

fn put_judge(edit state: State, id: Str, judge: Judge) {
  state.judges.put(id, judge)
  state.record_edit(:judge(id, judge), signed)
}

fn sample_court() -> State {
  var state = State {}
  state.case_types.put("civil", CaseType { title: "Civil" })
  put_judge(edit state, "a", Judge("A", :full, []))
  put_judge(edit state, "b", Judge("B", :full, ["Ann"]))
  state.days.insert(today, Day(Moment.epoch()))
  state.cases.insert(1, sample_case())
  state.cases.insert(2, Case { ..sample_case(), withdrawn: signed })
  state.cases.insert(3, sample_case())
  assign(edit state, 3, "a")

  // Each of these starts a deck, so the first is finished.
  for share in [2, 4] { deal(edit state, Map.of_pairs([("a", dealer.Share(share))])) }

  state
}

// Draws a card for judge a, and gives back the turn, as if that case had been withdrawn.
fn deal(edit state: State, shares: Map<Text, dealer.Share>) {
  dealt = state.edit_dealer("civil", it => it.deal(1, shares, Set.of(["b"]), "seed"))
  if dealt?.finished is some(deck) { state.finished_decks.insert(("civil", deck.number), deck) }
  state.edit_dealer("civil", it => it.refund("a"))
}

fn sample_case() -> Case { waiting_case(["Ann"], ["Bo"]) }

fn drawn_to(judge: Str) -> Outcome { :drawn(cases.Drawn { judge, deck: 1, skipped: [] }) }

fn edit_case(edit state: State, number: Int, change: fn(edit Case)) {
  expect state.cases.update(number, change)
}

// Returns the name of the rule that the edit breaks, or "".
fn broken_by(make_edit: fn(edit State), user_id: Str = "") -> Text {
  broken_in(sample_court(), make_edit, user_id)
}

fn broken_in(before: State, make_edit: fn(edit State), user_id: Str) -> Text {
  var after = copy before, tx = saved_state.fake_tx(user_id, Moment.epoch())
  make_edit(edit after)
  saved_state.run_rules(before, after, edit tx)
  if tx.broken_rule is some(rule) { "{rule.text()}" } else { "" }
}

test "the roster can't be changed without a record" {
  on_leave = Judge("A", :on_leave, [])
  expect broken_by(state => put_judge(edit state, "a", on_leave)) == ""
  expect broken_by(state => state.judges.put("a", on_leave))
    == "each edit of the roster is recorded"
  expect broken_by(state => state.judges.remove("a")) == "each edit of the roster is recorded"
  expect broken_by(state => state.roster_edits.remove(1))
    == "the record of the roster's edits never changes"
  expect broken_by(state => state.case_types.remove("civil")) == "a case type is never removed"
}

test "the formal parties can't be changed without a record" {
  recorded = each("MERS", "United States", "")
  broken = broken_by(state => {
    state.formal_parties = Frozen.of(FormalParties(["MERS"]))
    if recorded != "" {
      state.record_edit(:formal_parties(Set.of([copy recorded])), signed)
    }
  })

  expect broken
    == if recorded == "MERS" { "" } else { "each change of the formal parties is recorded" }
}

test "a filing is never changed or removed" {
  rule = "a filing or a withdrawal is never changed or removed"
  expect broken_by(state => edit_case(edit state, 1, case => case.withdrawn = signed)) == ""
  expect broken_by(state => edit_case(edit state, 1, case => case.filing.lawyers.push("Lu")))
    == rule
  expect broken_by(state => edit_case(edit state, 2, case => case.withdrawn = none)) == rule
  expect broken_by(state => state.cases.remove(1)) == rule
}

fn assign(edit state: State, number: Int, judge: Str) {
  edit_case(edit state, number, case => case.outcome = drawn_to(judge))
  state.lists.put((today, number), Entry { outcome: drawn_to(judge), conflicted: ["b"] })
  dispute_record.remember(edit state, number, sample_case(), judge)
  state.edit_dealer("civil", it => it.charge(judge))
}

test "only a closing assigns a case, once, and to an eligible judge" {
  rule = "only a closing assigns a case, and only to an eligible judge"
  expect broken_by(state => assign(edit state, 1, "a")) == ""
  expect broken_by(state => assign(edit state, 1, "a"), user_id: "reg") == rule
  expect broken_by(state => assign(edit state, 1, "b")) == rule
  expect broken_by(state => assign(edit state, 1, "nobody")) == rule
  expect broken_by(state => assign(edit state, 3, "b"))
    == "a case loses its judge only by a recorded recusal"
}

const tomorrow = today.with_day(2)

// Takes case 3 from judge a, and records that this judge was recused from these cases.
fn recuse(edit state: State, judge: Str, numbers: [Int]) {
  state.days.insert(tomorrow, Day(Moment.epoch()))
  former = cases.Assignment { judge: "a", day: today, outcome: drawn_to("a") }
  case = Case { ..sample_case(), day: tomorrow, former_judges: [former] }
  state.cases.put(3, case)
  recusal_record.remember(edit state, case)
  dispute_record.forget(edit state, 3)
  state.edit_dealer("civil", it => it.refund("a"))
  state.recusals.insert(state.recusals.size() + 1, Recusal {
    judge,
    cases: numbers,
    reason: "Kin",
    made: signed,
  })
}

test "a case loses its judge only by a recorded recusal, which gives back the turn" {
  rule = "a case loses its judge only by a recorded recusal"
  expect broken_by(state => recuse(edit state, "a", [3])) == ""
  expect broken_by(state => recuse(edit state, "b", [3])) == rule
  expect broken_by(state => recuse(edit state, "a", [1])) == rule
  expect broken_by(state => {
    recuse(edit state, "a", [3])
    edit_case(edit state, 3, case => case.former_judges.clear())
  }) == rule

  expect broken_by(state => {
    recuse(edit state, "a", [3])
    state.edit_dealer("civil", it => if each(true, false) {
      it.refund("a")
    } else {
      it.charge("a")
    })
  }) == "a judge loses one turn for each case, and none in any other way"
}

test "a recused case isn't one of its typist's filings for the day that it's sent to" {
  var state = sample_court()
  recuse(edit state, "a", [3])
  expect state.cases.count_by(it => it.entered_by, ("tia", tomorrow)) == 0
}

fn broken_after_recusal_by(make_edit: fn(edit State)) -> Text {
  var before = sample_court()
  recuse(edit before, "a", [3])
  broken_in(before, make_edit, "")
}

test "a recusal from a case's parties is never forgotten" {
  rule = "a recusal from a case's parties is never forgotten"
  expect broken_after_recusal_by(state => state.recused.clear()) == rule
  expect broken_after_recusal_by(state => edit_case(edit state, 3, case => case.withdrawn = signed))
    == rule
  expect broken_by(state => {
    recuse(edit state, "a", [3])
    state.recused.clear()
  }) == rule
}

test "a recusal is for good" {
  expect broken_after_recusal_by(state => state.recusals.remove(1)) == "a recusal never changes"
  expect broken_after_recusal_by(
    state => edit_case(edit state, 3, case => case.former_judges.clear())
  ) == "a case loses its judge only by a recorded recusal"
  expect broken_after_recusal_by(state => assign(edit state, 3, "a"))
    == "no case goes back to a judge who was recused from it"
}

test "no case is left out of a closing" {
  rule = "a day isn't over until each of its cases has an outcome"
  expect broken_by(state => state.days.put(today, Day { closes_at: Moment.epoch(), due: none }))
    == rule
  expect broken_by(state => state.days.remove(today)) == rule
  expect broken_by(state => state.cases.insert(4, Case { ..sample_case(), day: today.with_day(2) }))
    == rule
}

test "no case joins a day whose closing has begun" {
  rule = "no case joins a day whose closing has begun"
  expect broken_by(state => state.cases.insert(4, sample_case())) == rule
  expect broken_by(state => {
    state.days.insert(today.with_day(2), Day(Moment.epoch()))
    state.cases.insert(4, Case { ..sample_case(), day: today.with_day(2) })
  }) == ""
}

test "a list or a finished deck never changes" {
  rule = "a list or a finished deck never changes"
  expect broken_by(state => state.lists.remove((today, 3))) == rule
  expect broken_by(state => state.finished_decks.remove(("civil", 1))) == rule
}

test "the judge of a case's parties is never forgotten" {
  rule = "the judge of a case's parties is never forgotten"
  expect broken_by(state => state.disputes.clear()) == rule
  expect broken_by(state => state.dispute_keys.clear()) == rule
  expect broken_by(state => dispute_record.forget(edit state, 3)) == rule
  expect broken_by(state => edit_case(edit state, 3, case => case.withdrawn = signed)) == rule
}

// Draws case 1 from a new deck, in which b is barred.
fn draw_first_case(edit state: State) {
  deal(edit state, Map.of_pairs([("a", dealer.Share(8)), ("b", 8)]))
  assign(edit state, 1, "a")
}

fn withdraw(edit state: State, number: Int, judge: Str) {
  edit_case(edit state, number, case => case.withdrawn = signed)
  dispute_record.remember(edit state, number, Case { ..sample_case(), withdrawn: signed }, judge)
}

test "a judge loses a turn for each case, and only for that" {
  rule = "a judge loses one turn for each case, and none in any other way"
  expect broken_by(state => draw_first_case(edit state)) == ""

  // A skipped card is lost, or a case is free.
  for (judge, is_lost) in [("b", true), ("a", true), ("a", false), ("nobody", false)] {
    expect broken_by(state => {
      draw_first_case(edit state)
      state.edit_dealer("civil", it => if is_lost { it.charge(judge) } else { it.refund(judge) })
    }) == rule
  }

  expect broken_by(state => state.edit_dealer("criminal", it => it.charge("a"))) == rule
  expect broken_by(state => state.dealers.put("civil", Dealer())) == rule
  expect broken_by(state => state.dealers.remove("civil")) == rule
}

test "a withdrawal has to give back its turn, in its own type of case" {
  refunded_in = each("civil", "criminal", "")
  broken = broken_by(state => {
    withdraw(edit state, 3, "a")
    if refunded_in != "" { state.edit_dealer(refunded_in, it => it.refund("a")) }
  })

  expect broken
    == if refunded_in == "civil" {
      ""
    } else {
      "a judge loses one turn for each case, and none in any other way"
    }
}

test "a day's list has each outcome" {
  rule = "each outcome is on its day's list"
  expect broken_by(state => {
    assign(edit state, 1, "a")
    state.lists.remove((today, 1))
  }) == rule

  expect broken_by(state => {
    assign(edit state, 1, "a")
    state.lists.put((today, 1), Entry { outcome: :withdrawn, conflicted: [] })
  }) == rule
}

test "the open deck is never among the finished ones, and no other is missing" {
  rule = "a deck is finished just when another takes its place"
  for key in [("civil", 2), ("civil", 3), ("criminal", 1)] {
    shown = deck.Deck(key.1, "seed", Map()).finish()
    expect broken_by(state => state.finished_decks.insert(key, shown)) == rule
  }

  expect broken_by(state => {
    draw_first_case(edit state)
    state.finished_decks.remove(("civil", 2))
  }) == rule
}
