// Remembers which judges have had which parties' cases, for as long as the court runs.
import server/rules
import ./cases { Case }
import ./parties { Parties }
import ./precedents { Precedent }
import ./state { database, Dispute, State }

// This many of the largest rows still fit in one change.
const cases_per_change = 50

// Call this when a case gets its judge, and again when it's withdrawn.
pub fn record(edit state: State, number: Int, case: Case, judge: Str) {
  sides = Parties(case.filing)
  key = (sides.id, copy judge)
  new = Dispute { parties: sides, case: number, is_withdrawn: case.withdrawn is not none }
  if state.disputes.get(key) is some(known) and not outranks(new, known) { return }
  state.disputes.put(key, new)
}

// Records the cases that were dealt under earlier rules for comparing names. It has to end before
// a closing starts. Recording a case twice does no harm, so after a crash it just begins again.
pub fn catch_up() {
  if database.state().are_disputes_complete { return }

  numbers = database.state().cases.all().keys()
  for batch in numbers.chunks(cases_per_change) {
    database.change(rules.no_caller(), (state, _) => {
      for (number, case) in state.cases.get_all(batch) {
        if case.judge() is some(judge) { record(edit state, number, case, judge) }
      }
    })
  }

  database.change(rules.no_caller(), (state, _) => state.are_disputes_complete = true)
}

fn outranks(new: Dispute, known: Dispute) -> Bool {
  if new.is_withdrawn == known.is_withdrawn { new.case < known.case } else { new.is_withdrawn }
}

// Returns the earlier cases that share a dispute with these parties.
pub fn precedents_for(state: State, sides: Parties) -> List<Precedent> {
  // The search misses none of them.
  claim every key: (Text, Text) {
    if state.disputes.row(key) is some(dispute) and bears_on(key, dispute, sides) {
      result.has(precedent_from(key, dispute, sides))
    }
  }

  // It finds nothing else.
  claim every each in result {
    any key: (Text, Text) {
      state.disputes.row(key) is some(dispute)
        and bears_on(key, dispute, sides)
        and each == precedent_from(key, dispute, sides)
    }
  }

  worth_reading = candidates(state, sides)
  var found = List<Precedent>()
  for at, key in worth_reading {
    invariant every done in worth_reading[..at] {
      if state.disputes.row(done) is some(dispute) and bears_on(done, dispute, sides) {
        found.has(precedent_from(done, dispute, sides))
      }
    }

    _ = state.disputes.read(key, dispute => {
      if bears_on(key, dispute, sides) { found.push(precedent_from(key, dispute, sides)) }
    })
  }

  found
}

fn bears_on(key: (Text, Text), dispute: Dispute, sides: Parties) -> Bool {
  key.0 == sides.id or dispute.parties.share_a_dispute(sides)
}

fn precedent_from(key: (Text, Text), dispute: Dispute, sides: Parties) -> Precedent {
  Dispute { case, is_withdrawn, .. } = dispute
  Precedent { case, judge: key.1, is_withdrawn, is_exact: key.0 == sides.id }
}

// Returns the keys of the rows that are worth reading.
fn candidates(state: State, sides: Parties) -> List<(Text, Text)> {
  claim every key: (Text, Text) {
    if state.disputes.row(key) is some(dispute) and bears_on(key, dispute, sides) {
      result.has(key)
    }
  }

  // Each has someone from both sides, so search by the side that's been in court less often.
  is_first_rarer = appearances(state, sides.one_side) <= appearances(state, sides.other_side)
  var keys = rows_naming(state, if is_first_rarer { sides.one_side } else { sides.other_side })

  // Those include these, but a proof can't tell who a row's parties are from their hash.
  same = state.disputes.all().under(sides.id).keys()
  prove every key: (Text, Text) {
    if state.disputes.row(key) is not none and key.0 == sides.id { same.has(key) }
  }

  keys.extend(same)
  keys.keys()
}

fn rows_naming(state: State, side: Set<Text>) -> Set<(Text, Text)> {
  claim every party in side {
    every key: (Text, Text) {
      if state.disputes.row(key) is some(dispute) and dispute.parties.has(party) { result.has(key) }
    }
  }

  var keys = Set<(Text, Text)>()
  for party in side {
    invariant every done in side {
      every key: (Text, Text) {
        if not _rest.has(done)
            and state.disputes.row(key) is some(dispute)
            and dispute.parties.has(done) {
          keys.has(key)
        }
      }
    }

    rows = state.disputes.all_with_key(it => it.party, party).keys()
    prove every key: (Text, Text) {
      if state.disputes.row(key) is some(dispute) and dispute.parties.has(party) { rows.has(key) }
    }

    keys.extend(rows)
  }

  keys
}

// Returns one earlier case, if it has a judge and shares a dispute with these parties.
pub fn precedent_numbered(state: State, number: Int, sides: Parties) -> Precedent? {
  case = try state.cases.get(number)
  judge = try case.judge()
  its_sides = Parties(case.filing)
  if not its_sides.share_a_dispute(sides) { return none }

  is_withdrawn = case.withdrawn is not none
  Precedent { case: number, judge, is_withdrawn, is_exact: its_sides.id == sides.id }
}

fn appearances(state: State, side: Set<Text>) -> Int {
  side.map(party => state.disputes.count_by(it => it.party, party)).sum()
}

// Whether all of this party's cases went to this judge.
pub fn has_had_only(state: State, party: Str, judge: Str) -> Bool {
  state.disputes.all_with_key(it => it.party, party).all(row => row.key().1 == judge)
}
