// Searches the record of disputes for the earlier cases that bear on a new one.
import ./captions { Caption }
import ./cases { Case, Filing }
import ./dispute_record { agree_with_cases, is_original, judge_in, key_for, parties_id_in }
import ./names { Keys }
import ./parties { Parties }
import ./party_search
import ./precedents { Precedent }
import ./state { Dispute, DisputeKey, State }

// Whether none of these judges has a row for the same parties, or for the same dispute.
pub spec fn is_new_to(state: State, filing: Filing, judges: Set<Text>) -> Bool {
  every key: DisputeKey {
    if state.disputes.row(key) is some(dispute)
        and bears_on(key, dispute, Caption(filing, state.formal_parties)) {
      not judges.has(judge_in(key))
    }
  }
}

// Returns the earlier cases that have the same parties or the same dispute. Of a judge's cases that
// share a row of the record, it has just the one that the row names.
pub fn earlier_cases(state: State, case: Case, caption: Caption) -> List<Precedent> {
  proved require caption.is_of(case.filing, state.formal_parties)
  claim every original: Int {
    every judge: Text {
      if agree_with_cases(state) and is_original(state, original, judge, case.filing) {
        any each in result {
          each.is_exact and each.is_withdrawn and each.judge == judge and each.case <= original
        }
      }
    }
  }

  claim every each in result {
    if agree_with_cases(state) and each.is_exact and each.is_withdrawn {
      is_original(state, each.case, each.judge, case.filing)
    }
  }

  claim every key: DisputeKey {
    if state.disputes.row(key) is some(dispute)
        and bears_on(key, dispute, Caption(case.filing, state.formal_parties)) {
      any each in result { each.judge == judge_in(key) }
    }
  }

  found = precedents_for(state, caption)

  prove every original: Int {
    every judge: Text {
      if agree_with_cases(state) and is_original(state, original, judge, case.filing) {
        state.cases.row(original) is some(withdrawn)
          and state.disputes.row(key_for(Parties(withdrawn.filing), judge)) is some(dispute)
          and dispute.is_withdrawn
          and dispute.case <= original
          and found.has(precedent_from(key_for(Parties(withdrawn.filing), judge), dispute, caption))
      }
    }
  }

  found
}

fn precedents_for(state: State, caption: Caption) -> List<Precedent> {
  // The search misses no row that bears on the case.
  claim every key: DisputeKey {
    if state.disputes.row(key) is some(dispute) and bears_on(key, dispute, caption) {
      result.has(precedent_from(key, dispute, caption))
    }
  }

  // It finds nothing else.
  claim every each in result {
    any key: DisputeKey {
      state.disputes.row(key) is some(dispute)
        and bears_on(key, dispute, caption)
        and each == precedent_from(key, dispute, caption)
    }
  }

  same_parties = state.disputes.all().under(caption.id).keys()
  worth_reading = party_search.candidates(state.disputes, caption, same_parties)
  var found = List<Precedent>()
  for at, key in worth_reading {
    invariant every done in worth_reading[..at] {
      if state.disputes.row(done) is some(dispute) and bears_on(done, dispute, caption) {
        found.has(precedent_from(done, dispute, caption))
      }
    }

    _ = state.disputes.read(key, dispute => {
      if bears_on(key, dispute, caption) { found.push(precedent_from(key, dispute, caption)) }
    })
  }

  found
}

fn bears_on(key: DisputeKey, dispute: Dispute, caption: Caption) -> Bool {
  parties_id_in(key) == caption.id
    or caption.shares_a_dispute(dispute.parties, dispute.is_withdrawn)
}

fn precedent_from(key: DisputeKey, dispute: Dispute, caption: Caption) -> Precedent {
  Dispute { case, is_withdrawn, .. } = dispute
  Precedent { case, judge: judge_in(key), is_withdrawn, is_exact: parties_id_in(key) == caption.id }
}

// Returns the judge of all of a party's cases, under any of its name's keys. It's none if the party
// has had no judge, or several.
pub fn only_judge(state: State, keys: Keys) -> Text? {
  var only: Text? = none
  for key in keys {
    for row in state.disputes.all_with_key(it => it.party, key) {
      judge = judge_in(row.key())
      if only is some(known) and known != judge { return none }
      only = judge
    }
  }

  only
}
