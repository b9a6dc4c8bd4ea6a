// Remembers which judges have had which parties' cases, for as long as the court runs.
import server/rules
import ./captions { Caption }
import ./cases { Case, Filing }
import ./parties { Parties }
import ./party_search
import ./precedents { Precedent, Route }
import ./recusal_record
import ./state { database, Dispute, DisputeKey, State }

// This many of the largest rows still fit in one change.
const cases_per_change = 4

// Each case that has a judge has a row, which names a withdrawn case no later than it if it's been
// withdrawn. And each row names a case that really has those parties and that judge.
pub spec fn agree_with_cases(state: State) -> Bool {
  are_all_recorded = every number: Int {
    if state.cases.row(number) is some(case) and case.judge() is some(judge) {
      Parties(case.filing) returns _
        and state.disputes.row(key_for(Parties(case.filing), judge)) is some(dispute)
        and (case.withdrawn is none or (dispute.is_withdrawn and dispute.case <= number))
    }
  }

  are_all_real = every key: DisputeKey {
    if state.disputes.row(key) is some(dispute) {
      state.cases.row(dispute.case) is some(case)
        and key_of(case) == key
        and (case.withdrawn is not none or not dispute.is_withdrawn)
    }
  }

  has_each_key = every number: Int {
    state.dispute_keys.row(number)
      == if state.cases.row(number) is some(case) { key_of(case) } else { none }
  }

  are_all_recorded and are_all_real and has_each_key
}

spec fn key_of(case: Case) -> DisputeKey? {
  judge = try case.judge()
  if Parties(case.filing) returns _ { key_for(Parties(case.filing), judge) } else { none }
}

pub proof fn new_court_agrees() { claim agree_with_cases(State {}) }

pub spec fn parties_id(filing: Filing) -> Text? {
  if Parties(filing) returns _ { Parties(filing).id } else { none }
}

// Whether this case was dealt to the judge and withdrawn, and had the same parties as the filing.
pub spec fn is_original(state: State, number: Int, judge: Text, filing: Filing) -> Bool {
  state.cases.row(number) is some(case)
    and case.judge() == judge
    and case.withdrawn is not none
    and parties_id(case.filing) == parties_id(filing)
}

pub fn key_for(sides: Parties, judge: Str) -> DisputeKey { (sides.id, copy judge, sides.spelling) }

pub fn parties_id_in(key: DisputeKey) -> read Text { key.0 }

pub fn judge_in(key: DisputeKey) -> read Text { key.1 }

// Call this when a case gets its judge, and again when it's withdrawn.
pub fn record(edit state: State, number: Int, case: Case, judge: Str) {
  sides = Parties(case.filing)
  key = key_for(sides, judge)
  state.dispute_keys.put(number, key)
  new = Dispute { parties: sides, case: number, is_withdrawn: case.withdrawn is not none }
  if state.disputes.get(key) is some(known) and not outranks(new, known) { return }
  state.disputes.put(key, new)
}

// Call this when a live case loses its judge. Its row goes on to stand for the others, if any.
pub fn forget(edit state: State, number: Int) {
  claim state.dispute_keys.differs_only_at(old state.dispute_keys, number)
  claim state.dispute_keys.row(number) is none
  claim (old state).dispute_keys.row(number) is some(key)
    and (old state).disputes.row(key) is some(was)
    and state.disputes.differs_only_at(old state.disputes, key)
    and match state.disputes.row(key) {
      some(dispute) => if was.case != number {
        identical(dispute, was)
      } else {
        dispute.is_withdrawn == was.is_withdrawn and state.dispute_keys.row(dispute.case) == key
      }
      none => every other: Int { state.dispute_keys.row(other) != key }
    }

  key = state.dispute_keys.get(number) else panic("a case that has a judge is recorded")
  dispute = state.disputes.get(key) else panic("a case that has a judge is recorded")
  state.dispute_keys.remove(number)
  if state.dispute_keys.count_by(it => it.row, key) == 0 { return state.disputes.remove(key) }
  if dispute.case != number { return }

  // None of the others is withdrawn, or the row would have named that one.
  others = state.dispute_keys.all_with_key(it => it.row, key).limit(1).keys()
  state.disputes.put(key, Dispute { ..dispute, case: others[0] })
}

// Records the cases that an older build dealt. It has to end before the server listens. Recording a
// case twice does no harm, so after a crash it just begins again.
pub fn catch_up() {
  if database.state().are_disputes_complete { return }

  numbers = database.state().cases.all().keys()
  for batch in numbers.chunks(cases_per_change) {
    database.change(rules.no_caller(), (state, _) => {
      for (number, case) in state.cases.get_all(batch) {
        if case.judge() is some(judge) { record(edit state, number, case, judge) }
        recusal_record.remember(edit state, case)
      }
    })
  }

  database.change(rules.no_caller(), (state, _) => state.are_disputes_complete = true)
}

fn outranks(new: Dispute, known: Dispute) -> Bool {
  if new.is_withdrawn == known.is_withdrawn { new.case < known.case } else { new.is_withdrawn }
}

// Says which earlier case this one follows, going by its parties.
pub fn route(state: State, case: Case, caption: Caption, eligible: Set<Text>) -> Route {
  proved require caption.is_of(case.filing, state.formal_parties)
  claim if result is :follow(followed) { eligible.has(followed.judge) }

  claim every original: Int {
    every judge in eligible {
      if agree_with_cases(state) and is_original(state, original, judge, case.filing) {
        result is :follow(followed)
          and followed.is_withdrawn
          and followed.case <= original
          and is_original(state, followed.case, followed.judge, case.filing)
      }
    }
  }

  claim if result is :draw { is_new_to(state, case.filing, eligible) }

  precedents.route(
    earlier_cases(state, case, caption),
    eligible,
    chosen: case.rulings.last()?.follows,
  )
}

fn earlier_cases(state: State, case: Case, caption: Caption) -> List<Precedent> {
  proved require caption.is_of(case.filing, state.formal_parties)
  claim every original: Int {
    every judge: Text {
      if agree_with_cases(state) and is_original(state, original, judge, case.filing) {
        any each in result {
          each.is_exact and each.is_withdrawn and each.judge == judge and each.case <= original
        }
      }
    }
  }

  claim every each in result {
    if agree_with_cases(state) and each.is_exact and each.is_withdrawn {
      is_original(state, each.case, each.judge, case.filing)
    }
  }

  claim every key: DisputeKey {
    if state.disputes.row(key) is some(dispute)
        and bears_on(key, dispute, Caption(case.filing, state.formal_parties)) {
      any each in result { each.judge == judge_in(key) }
    }
  }

  var found = precedents_for(state, caption)

  // That has only one of a judge's cases with the same parties, and since the ruling, a withdrawal
  // may have changed which.
  if case.rulings.last()?.follows is some(chosen)
      and precedent_numbered(state, chosen, caption) is some(earlier) {
    found.push(earlier)
  }

  prove every original: Int {
    every judge: Text {
      if agree_with_cases(state) and is_original(state, original, judge, case.filing) {
        state.cases.row(original) is some(withdrawn)
          and state.disputes.row(key_for(Parties(withdrawn.filing), judge)) is some(dispute)
          and dispute.is_withdrawn
          and dispute.case <= original
          and found.has(precedent_from(key_for(Parties(withdrawn.filing), judge), dispute, caption))
      }
    }
  }

  found
}

// Whether none of these judges has a row for the same parties, or for the same dispute.
pub spec fn is_new_to(state: State, filing: Filing, judges: Set<Text>) -> Bool {
  every key: DisputeKey {
    if state.disputes.row(key) is some(dispute)
        and bears_on(key, dispute, Caption(filing, state.formal_parties)) {
      not judges.has(judge_in(key))
    }
  }
}

// Returns the earlier cases that share a dispute with these parties.
fn precedents_for(state: State, caption: Caption) -> List<Precedent> {
  // The search misses none of them.
  claim every key: DisputeKey {
    if state.disputes.row(key) is some(dispute) and bears_on(key, dispute, caption) {
      result.has(precedent_from(key, dispute, caption))
    }
  }

  // It finds nothing else.
  claim every each in result {
    any key: DisputeKey {
      state.disputes.row(key) is some(dispute)
        and bears_on(key, dispute, caption)
        and each == precedent_from(key, dispute, caption)
    }
  }

  same_parties = state.disputes.all().under(caption.id).keys()
  worth_reading = party_search.candidates(state.disputes, caption, same_parties)
  var found = List<Precedent>()
  for at, key in worth_reading {
    invariant every done in worth_reading[..at] {
      if state.disputes.row(done) is some(dispute) and bears_on(done, dispute, caption) {
        found.has(precedent_from(done, dispute, caption))
      }
    }

    _ = state.disputes.read(key, dispute => {
      if bears_on(key, dispute, caption) { found.push(precedent_from(key, dispute, caption)) }
    })
  }

  found
}

fn bears_on(key: DisputeKey, dispute: Dispute, caption: Caption) -> Bool {
  parties_id_in(key) == caption.id
    or caption.shares_a_dispute(dispute.parties, dispute.is_withdrawn)
}

fn precedent_from(key: DisputeKey, dispute: Dispute, caption: Caption) -> Precedent {
  Dispute { case, is_withdrawn, .. } = dispute
  Precedent { case, judge: judge_in(key), is_withdrawn, is_exact: parties_id_in(key) == caption.id }
}

// Returns one earlier case, if it has a judge and shares a dispute with these parties.
fn precedent_numbered(state: State, number: Int, caption: Caption) -> Precedent? {
  case = try state.cases.get(number)
  judge = try case.judge()
  its_sides = Parties(case.filing)
  is_withdrawn = case.withdrawn is not none
  if not caption.shares_a_dispute(its_sides, is_withdrawn) { return none }

  Precedent { case: number, judge, is_withdrawn, is_exact: its_sides.id == caption.id }
}

// Returns the judge of all of a party's cases, under any of its name's keys. It's none if the party
// has had no judge, or several.
pub fn only_judge(state: State, keys: [Text]) -> Text? {
  var only: Text? = none
  for key in keys {
    for row in state.disputes.all_with_key(it => it.party, key) {
      judge = judge_in(row.key())
      if only is some(known) and known != judge { return none }
      only = judge
    }
  }

  only
}
