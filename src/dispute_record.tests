import ./dispute_search
import ./dockets { Dealt, Party, Seat, against_eve, court_with, finding_for }
import ./names

test "each of a judge's cases is found by its own names, whatever came before or after it" (
  earlier: List<(Party, Bool)>,
  party: Party,
) {
  docket = earlier.map(((name, is_withdrawn)) => Dealt {
    suit: against_eve(name),
    judge: :a,
    is_withdrawn,
  })

  state = court_with(docket)
  is_known = earlier.any(((name, _)) => name.matches(party))
  expect (finding_for(state, against_eve(party).case(), none) is :follow(_)) == is_known
  if party is not :eve {
    expect (dispute_search.only_judge(state, names.keys_of(party.typed)) == "a") == is_known
  }
}

test "forgetting a judge's live cases leaves the disputes as if they'd never had them" (
  earlier: List<(Party, Seat, Bool)>,
  choices: List<u8>,
) {
  var state = court_with(earlier.map(((name, judge, is_withdrawn)) => {
    Dealt { suit: against_eve(name), judge, is_withdrawn }
  }))

  for choice in choices {
    number = Int(choice) % (earlier.size + 1)
    if state.cases.get(number)?.charged_to() is none { continue }
    forget(edit state, number)
    state.cases.remove(number)
  }

  var rest = State {}
  for (number, case) in state.cases.all().to_list() {
    remember(edit rest, number, case, case.judge() else panic("each has a judge"))
  }

  expect state.disputes.all().to_list() == rest.disputes.all().to_list()
}
