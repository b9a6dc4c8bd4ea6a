// Searches the record of disputes for the earlier cases that bear on a new one.
import ./captions { Caption }
import ./cases { Filing }
import ./dispute_record { judge_in, parties_id_in }
import ./parties { Parties }
import ./party_search
import ./precedents { Precedent }
import ./state { Dispute, DisputeKey, State }

// Whether none of these judges has a row for the same parties, or for the same dispute.
pub spec fn is_new_to(state: State, filing: Filing, judges: Set<Text>) -> Bool {
  every key: DisputeKey {
    if state.disputes.row(key) is some(dispute)
        and bears_on(key, dispute, Caption(filing, state.formal_parties)) {
      not judges.has(judge_in(key))
    }
  }
}

// Returns the earlier cases that share a dispute with these parties.
pub fn precedents_for(state: State, caption: Caption) -> List<Precedent> {
  // The search misses none of them.
  claim every key: DisputeKey {
    if state.disputes.row(key) is some(dispute) and bears_on(key, dispute, caption) {
      result.has(precedent_from(key, dispute, caption))
    }
  }

  // It finds nothing else.
  claim every each in result {
    any key: DisputeKey {
      state.disputes.row(key) is some(dispute)
        and bears_on(key, dispute, caption)
        and each == precedent_from(key, dispute, caption)
    }
  }

  same_parties = state.disputes.all().under(caption.id).keys()
  worth_reading = party_search.candidates(state.disputes, caption, same_parties)
  var found = List<Precedent>()
  for at, key in worth_reading {
    invariant every done in worth_reading[..at] {
      if state.disputes.row(done) is some(dispute) and bears_on(done, dispute, caption) {
        found.has(precedent_from(done, dispute, caption))
      }
    }

    _ = state.disputes.read(key, dispute => {
      if bears_on(key, dispute, caption) { found.push(precedent_from(key, dispute, caption)) }
    })
  }

  found
}

pub fn bears_on(key: DisputeKey, dispute: Dispute, caption: Caption) -> Bool {
  parties_id_in(key) == caption.id
    or caption.shares_a_dispute(dispute.parties, dispute.is_withdrawn)
}

pub fn precedent_from(key: DisputeKey, dispute: Dispute, caption: Caption) -> Precedent {
  Dispute { case, is_withdrawn, .. } = dispute
  Precedent { case, judge: judge_in(key), is_withdrawn, is_exact: parties_id_in(key) == caption.id }
}

// Returns one earlier case, if it has a judge and shares a dispute with these parties.
pub fn precedent_numbered(state: State, number: Int, caption: Caption) -> Precedent? {
  case = try state.cases.get(number)
  judge = try case.judge()
  its_sides = Parties(case.filing)
  is_withdrawn = case.withdrawn is not none
  if not caption.shares_a_dispute(its_sides, is_withdrawn) { return none }

  Precedent { case: number, judge, is_withdrawn, is_exact: its_sides.id == caption.id }
}

// Returns the judge of all of a party's cases, under any of its name's keys. It's none if the party
// has had no judge, or several.
pub fn only_judge(state: State, keys: [Text]) -> Text? {
  var only: Text? = none
  for key in keys {
    for row in state.disputes.all_with_key(it => it.party, key) {
      judge = judge_in(row.key())
      if only is some(known) and known != judge { return none }
      only = judge
    }
  }

  only
}
