// Remembers which judges have had which parties' cases, for as long as the court runs.
import ./cases { Case, Filing }
import ./parties { Parties }
import ./state { Dispute, DisputeKey, State }

// Each case that has a judge has a row, which names a withdrawn case no later than it if it's been
// withdrawn. And each row names a case that really has those parties and that judge.
pub spec fn agree_with_cases(state: State) -> Bool {
  are_all_recorded = every number: Int {
    if state.cases.row(number) is some(case) and case.judge() is some(judge) {
      Parties(case.filing) returns _
        and state.disputes.row(key_for(Parties(case.filing), judge)) is some(dispute)
        and (case.withdrawn is none or (dispute.is_withdrawn and dispute.case <= number))
    }
  }

  are_all_real = every key: DisputeKey {
    if state.disputes.row(key) is some(dispute) {
      state.cases.row(dispute.case) is some(case)
        and key_of(case) == key
        and (case.withdrawn is not none or not dispute.is_withdrawn)
    }
  }

  has_each_key = every number: Int {
    state.dispute_keys.row(number)
      == if state.cases.row(number) is some(case) { key_of(case) } else { none }
  }

  are_all_recorded and are_all_real and has_each_key
}

spec fn key_of(case: Case) -> DisputeKey? {
  judge = try case.judge()
  if Parties(case.filing) returns _ { key_for(Parties(case.filing), judge) } else { none }
}

pub proof fn new_court_agrees() { claim agree_with_cases(State {}) }

pub spec fn parties_id(filing: Filing) -> Text? {
  if Parties(filing) returns _ { Parties(filing).id } else { none }
}

// Whether this case was dealt to the judge and withdrawn, and had the same parties as the filing.
pub spec fn is_original(state: State, number: Int, judge: Text, filing: Filing) -> Bool {
  state.cases.row(number) is some(case)
    and case.judge() == judge
    and case.withdrawn is not none
    and parties_id(case.filing) == parties_id(filing)
}

pub fn key_for(sides: Parties, judge: Str) -> DisputeKey { (sides.id, copy judge, sides.spelling) }

pub fn parties_id_in(key: DisputeKey) -> read Text { key.0 }

pub fn judge_in(key: DisputeKey) -> read Text { key.1 }

// Call this when a case gets its judge, and again when it's withdrawn.
pub fn remember(edit state: State, number: Int, case: Case, judge: Str) {
  sides = Parties(case.filing)
  key = key_for(sides, judge)
  state.dispute_keys.put(number, key)
  new = Dispute { parties: sides, case: number, is_withdrawn: case.withdrawn is not none }
  if state.disputes.get(key) is some(known) and not outranks(new, known) { return }
  state.disputes.put(key, new)
}

// Call this when a live case loses its judge. Its row goes on to stand for the others, if any.
pub fn forget(edit state: State, number: Int) {
  claim state.dispute_keys.differs_only_at(old state.dispute_keys, number)
  claim state.dispute_keys.row(number) is none
  claim (old state).dispute_keys.row(number) is some(key)
    and (old state).disputes.row(key) is some(was)
    and state.disputes.differs_only_at(old state.disputes, key)
    and match state.disputes.row(key) {
      some(dispute) => if was.case != number {
        identical(dispute, was)
      } else {
        dispute.is_withdrawn == was.is_withdrawn and state.dispute_keys.row(dispute.case) == key
      }
      none => every other: Int { state.dispute_keys.row(other) != key }
    }

  key = state.dispute_keys.get(number) else panic("a case that has a judge is recorded")
  dispute = state.disputes.get(key) else panic("a case that has a judge is recorded")
  state.dispute_keys.remove(number)
  if state.dispute_keys.count_by(it => it.row, key) == 0 { return state.disputes.remove(key) }
  if dispute.case != number { return }

  // None of the others is withdrawn, or the row would have named that one.
  others = state.dispute_keys.all_with_key(it => it.row, key).limit(1).keys()
  state.disputes.put(key, Dispute { ..dispute, case: others[0] })
}

fn outranks(new: Dispute, known: Dispute) -> Bool {
  if new.is_withdrawn == known.is_withdrawn { new.case < known.case } else { new.is_withdrawn }
}
