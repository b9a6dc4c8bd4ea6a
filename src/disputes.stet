// Remembers which judges have had which parties' cases, for as long as the court runs.
import server/rules
import ./cases { Case }
import ./parties { Parties }
import ./precedents { Precedent }
import ./state { database, Dispute, State }

// This many of the largest rows still fit in one change.
const cases_per_change = 50

// Call this when a case gets its judge, and again when it's withdrawn.
pub fn record(edit state: State, number: Int, case: Case, judge: Str) {
  sides = Parties(case.filing)
  key = (sides.id, copy judge)
  new = Dispute { parties: sides, case: number, is_withdrawn: case.withdrawn is not none }
  if state.disputes.get(key) is some(known) and not outranks(new, known) { return }
  state.disputes.put(key, new)
}

// Records the cases that were dealt under earlier rules for comparing names. It has to end before
// a closing starts. Recording a case twice does no harm, so after a crash it just begins again.
pub fn catch_up() {
  if database.state().are_disputes_complete { return }

  numbers = database.state().cases.all().keys()
  for batch in numbers.chunks(cases_per_change) {
    database.change(rules.no_caller(), (state, _) => {
      for (number, case) in state.cases.get_all(batch) {
        if case.judge() is some(judge) { record(edit state, number, case, judge) }
      }
    })
  }

  database.change(rules.no_caller(), (state, _) => state.are_disputes_complete = true)
}

fn outranks(new: Dispute, known: Dispute) -> Bool {
  if new.is_withdrawn == known.is_withdrawn { new.case < known.case } else { new.is_withdrawn }
}

// Returns the earlier cases that share a dispute with these parties.
pub fn precedents_for(state: State, sides: Parties) -> List<Precedent> {
  // Each has someone from both sides, so search by the side that's been in court less often.
  is_first_rarer = appearances(state, sides.one_side) <= appearances(state, sides.other_side)
  var keys = Set<(Text, Text)>()
  for party in if is_first_rarer { sides.one_side } else { sides.other_side } {
    keys.extend(state.disputes.all_with_key(it => it.party, party).keys())
  }

  var found = List<Precedent>()
  for (id, judge) in keys {
    _ = state.disputes.read((id, judge), dispute => {
      if dispute.parties.share_a_dispute(sides) {
        Dispute { case, is_withdrawn, .. } = dispute
        found.push(Precedent { case, judge, is_withdrawn, is_exact: id == sides.id })
      }
    })
  }

  found
}

// Returns one earlier case, if it has a judge and shares a dispute with these parties.
pub fn precedent_numbered(state: State, number: Int, sides: Parties) -> Precedent? {
  case = try state.cases.get(number)
  judge = try case.judge()
  its_sides = Parties(case.filing)
  if not its_sides.share_a_dispute(sides) { return none }

  is_withdrawn = case.withdrawn is not none
  Precedent { case: number, judge, is_withdrawn, is_exact: its_sides.id == sides.id }
}

fn appearances(state: State, side: Set<Text>) -> Int {
  side.map(party => state.disputes.count_by(it => it.party, party)).sum()
}

// Whether all of this party's cases went to this judge.
pub fn has_had_only(state: State, party: Str, judge: Str) -> Bool {
  state.disputes.all_with_key(it => it.party, party).all(row => row.key().1 == judge)
}
