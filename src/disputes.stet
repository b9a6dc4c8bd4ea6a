// README.md's steps 1 and 2: a case follows an earlier one with the same parties or the same
// dispute.
import ./captions { Caption }
import ./cases { Case }
import ./dispute_record { agree_with_cases, is_original }
import ./dispute_search
import ./parties { Parties }
import ./precedents { Finding, Precedent }
import ./state { State }

// Says which earlier case this one follows, going by its parties.
pub fn find_by_parties(state: State, case: Case, caption: Caption, eligible: Set<Text>) -> Finding {
  proved require caption.is_of(case.filing, state.formal_parties)
  claim if result is :follow(followed) { eligible.has(followed.judge) }

  claim every original: Int {
    every judge in eligible {
      if agree_with_cases(state) and is_original(state, original, judge, case.filing) {
        result is :follow(followed)
          and followed.is_withdrawn
          and followed.case <= original
          and is_original(state, followed.case, followed.judge, case.filing)
      }
    }
  }

  claim if result is :next_step { dispute_search.is_new_to(state, case.filing, eligible) }

  earlier = dispute_search.earlier_cases(state, case, caption)
  precedents.choose(earlier, eligible, chosen: chosen_by_ruling(state, case, caption))
}

// Returns the case that the registrar last chose for this one to follow, if it still has a judge
// and shares the dispute. It's read from the cases, since the record names just one of a judge's
// cases for the same parties, and a withdrawal may have changed which.
fn chosen_by_ruling(state: State, case: Case, caption: Caption) -> Precedent? {
  number = try case.rulings.last()?.follows
  chosen = try state.cases.get(number)
  judge = try chosen.judge()
  its_sides = Parties(chosen.filing)
  is_withdrawn = chosen.withdrawn is not none
  if not caption.shares_a_dispute(its_sides, is_withdrawn) { return none }

  Precedent { case: number, judge, is_withdrawn, is_exact: its_sides.id == caption.id }
}
