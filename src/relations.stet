// A filing may say that it's related to an earlier case. If that were taken on trust, a typist
// could pick any judge by naming one of their cases.
import ./cases { Case, Filing }
import ./disputes
import ./names
import ./parties { Parties }
import ./precedents { Precedent, Route }
import ./state { State }

// The relation holds if the two cases share a named party who has only ever been before that one
// judge, since there's then no other judge to have picked. Otherwise the registrar is asked.
pub fn route(state: State, case: Case, eligible: Set<Text>) -> Route {
  claim if result is :follow(followed) {
    eligible.has(followed.judge) and case.filing.related_to == followed.case
  }

  number = case.filing.related_to else return :draw
  earlier = state.cases.get(number) else panic("a filing can only name a case that exists")
  verdict = case.verdict_on(number)
  if verdict == false { return :draw }

  // Drawing now would part the two, if the earlier one is still to get its judge.
  judge = earlier.judge() else return if earlier.withdrawn is none { :ask([number]) } else { :draw }
  if not eligible.has(judge) { return :draw }

  its_parties = Parties(earlier.filing).everyone()
  is_confirmed = verdict == true or (case.filing.plaintiffs + case.filing.defendants).any(party => {
    keys = names.keys([party])
    keys.any(key => its_parties.has(key))
      and keys.all(
        key => not names.is_placeholder(key) and disputes.has_had_only(state, key, judge)
      )
  })

  if not is_confirmed { return :ask([number]) }

  :follow(Precedent {
    case: number,
    judge,
    is_withdrawn: earlier.withdrawn is not none,
    is_exact: false,
  })
}

// Unless the registrar rules, no two choices of `related_to` follow different judges.
pub proof fn no_choice_of_judge(state: State, case: Case, eligible: Set<Text>, other_choice: Int) {
  spec other = Case { ..case, filing: Filing { ..case.filing, related_to: other_choice } }

  claim if route(state, case, eligible) is :follow(one)
      and route(state, other, eligible) is :follow(another)
      and case.verdict_on(one.case) != true
      and other.verdict_on(another.case) != true {
    one.judge == another.judge
  }
}
