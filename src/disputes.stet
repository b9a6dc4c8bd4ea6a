// README.md's steps 1 and 2: a case follows an earlier one with the same parties or the same
// dispute.
import ./captions { Caption }
import ./cases { Case }
import ./dispute_record
import ./dispute_search
import ./parties { Parties }
import ./precedents { Precedent, Route }
import ./state { DisputeKey, State }

// Says which earlier case this one follows, going by its parties.
pub fn route(state: State, case: Case, caption: Caption, eligible: Set<Text>) -> Route {
  proved require caption.is_of(case.filing, state.formal_parties)
  claim if result is :follow(followed) { eligible.has(followed.judge) }

  claim every original: Int {
    every judge in eligible {
      if dispute_record.agree_with_cases(state)
          and dispute_record.is_original(state, original, judge, case.filing) {
        result is :follow(followed)
          and followed.is_withdrawn
          and followed.case <= original
          and dispute_record.is_original(state, followed.case, followed.judge, case.filing)
      }
    }
  }

  claim if result is :draw { dispute_search.is_new_to(state, case.filing, eligible) }

  precedents.route(
    earlier_cases(state, case, caption),
    eligible,
    chosen: case.rulings.last()?.follows,
  )
}

fn earlier_cases(state: State, case: Case, caption: Caption) -> List<Precedent> {
  proved require caption.is_of(case.filing, state.formal_parties)
  claim every original: Int {
    every judge: Text {
      if dispute_record.agree_with_cases(state)
          and dispute_record.is_original(state, original, judge, case.filing) {
        any each in result {
          each.is_exact and each.is_withdrawn and each.judge == judge and each.case <= original
        }
      }
    }
  }

  claim every each in result {
    if dispute_record.agree_with_cases(state) and each.is_exact and each.is_withdrawn {
      dispute_record.is_original(state, each.case, each.judge, case.filing)
    }
  }

  claim every key: DisputeKey {
    if state.disputes.row(key) is some(dispute)
        and dispute_search.bears_on(key, dispute, Caption(case.filing, state.formal_parties)) {
      any each in result { each.judge == dispute_record.judge_in(key) }
    }
  }

  var found = dispute_search.precedents_for(state, caption)

  // That has only one of a judge's cases with the same parties, and since the ruling, a withdrawal
  // may have changed which.
  if case.rulings.last()?.follows is some(chosen)
      and dispute_search.precedent_numbered(state, chosen, caption) is some(earlier) {
    found.push(earlier)
  }

  prove every original: Int {
    every judge: Text {
      if dispute_record.agree_with_cases(state)
          and dispute_record.is_original(state, original, judge, case.filing) {
        state.cases.row(original) is some(withdrawn)
          and state.disputes.row(dispute_record.key_for(Parties(withdrawn.filing), judge))
            is some(dispute)
          and dispute.is_withdrawn
          and dispute.case <= original
          and found.has(
            dispute_search.precedent_from(
              dispute_record.key_for(Parties(withdrawn.filing), judge),
              dispute,
              caption,
            )
          )
      }
    }
  }

  found
}
