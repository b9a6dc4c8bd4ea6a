// README.md's step 3. A filing may say that it's related to an earlier case. If that were taken on
// trust, a typist could pick any judge by naming one of their cases.
import ./cases { Case, Filing }
import ./dispute_search
import ./names { Keys }
import ./parties { Parties }
import ./precedents { Finding, Precedent }
import ./state { State }

// The relation holds if a party of both cases points to the earlier one's judge, and no party
// points to another eligible judge, since there's then no other to have picked. Otherwise the
// registrar is asked.
pub fn find_by_relation(state: State, case: Case, eligible: Set<Text>) -> Finding {
  claim if result is :follow(followed) {
    eligible.has(followed.judge) and case.filing.related_to == followed.case
  }

  claim if result is :follow(followed) and case.verdict_on(followed.case) != true {
    found = leads(state, case.filing.plaintiffs + case.filing.defendants)
    (any lead in found { lead.judge == followed.judge })
      and every lead in found { lead.judge == followed.judge or not eligible.has(lead.judge) }
  }

  // While the related case's judge could take it, only a ruling for the draw sends it there.
  claim if result is :next_step
      and case.filing.related_to is some(named)
      and state.cases.row(named)?.judge() is some(its_judge)
      and eligible.has(its_judge) {
    any ruling in case.rulings {
      ruling.follows is none and ruling.referral.earlier_cases.has(named)
    }
  }

  number = case.filing.related_to else return :next_step
  earlier = state.cases.get(number) else panic("a filing can only name a case that exists")
  verdict = case.verdict_on(number)
  if verdict == false { return :next_step }

  // Drawing now would part the two, if the earlier one is still to get its judge.
  judge = earlier.judge()
    else return if earlier.withdrawn is none { :refer([number]) } else { :next_step }
  if not eligible.has(judge) { return :next_step }

  if verdict is none {
    found = leads(state, case.filing.plaintiffs + case.filing.defendants)
    its_parties = Parties(earlier.filing).everyone()
    is_backed =
      found.any(lead => lead.judge == judge and lead.keys.any(key => its_parties.has(key)))
    is_opposed = found.any(lead => lead.judge != judge and eligible.has(lead.judge))
    if not is_backed or is_opposed { return :refer([number]) }
  }

  :follow(Precedent {
    case: number,
    judge,
    is_withdrawn: earlier.withdrawn is not none,
    is_exact: false,
  })
}

// A party who points to a judge, by its name's keys.
data Lead { keys: Keys, judge: Text }

// A party points to a judge if it has only ever had that one, unless it's a placeholder or is
// listed as a formal party.
fn leads(state: State, parties: [Text]) -> List<Lead> {
  parties.filter_map(party => {
    keys = names.keys_of(party)
    if names.is_placeholder(keys) or state.formal_parties.has(keys) { return none }
    Lead { judge: try dispute_search.only_judge(state, keys), keys }
  })
}

// Unless the registrar rules, no two choices of `related_to` follow different judges.
pub proof fn no_choice_of_judge(state: State, case: Case, eligible: Set<Text>, other_choice: Int) {
  spec other = Case { ..case, filing: Filing { ..case.filing, related_to: other_choice } }

  claim if find_by_relation(state, case, eligible) returns :follow(one)
      and find_by_relation(state, other, eligible) returns :follow(another)
      and case.verdict_on(one.case) != true
      and other.verdict_on(another.case) != true {
    one.judge == another.judge
  }
}
