// These tests break each rule in `State.rules` on purpose. The routes never do, so nothing else
// would notice if a rule were weakened or removed.

const signed = Stamp { by: "reg", at: Moment.epoch() }

fn put_judge(edit state: State, id: Str, judge: Judge) {
  state.judges.put(id, judge)
  state.roster_edits.insert(state.roster_edits.size() + 1, RosterEdit { id, judge, made: signed })
}

fn sample_court() -> State {
  var state = State {}
  state.case_types.put("civil", CaseType { title: "Civil" })
  put_judge(edit state, "a", Judge("A", :full, []))
  put_judge(edit state, "b", Judge("B", :full, ["Ann"]))
  state
}

// Returns the name of the rule that the edit breaks, or "".
fn broken_by(make_edit: fn(edit State), user_id: Str = "") -> Text {
  before = sample_court()
  var after = copy before, tx = saved_state.fake_tx(user_id, Moment.epoch())
  make_edit(edit after)
  saved_state.run_rules(before, after, edit tx)
  if tx.broken_rule is some(rule) { "{rule.text()}" } else { "" }
}

test "the roster can't be changed without a record" {
  on_leave = Judge("A", :on_leave, [])
  expect broken_by(state => put_judge(edit state, "a", on_leave)) == ""
  expect broken_by(state => state.judges.put("a", on_leave))
    == "each edit of the roster is recorded"
  expect broken_by(state => state.judges.remove("a")) == "each edit of the roster is recorded"
  expect broken_by(state => state.roster_edits.remove(1))
    == "the record of the roster's edits never changes"
  expect broken_by(state => state.case_types.remove("civil")) == "a case type is never removed"
}
