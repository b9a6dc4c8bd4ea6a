// Tries each way that a typist could enter a filing, on generated dockets. These tests have no
// server, so they run many times.
import ./dockets { Dealt, Docket, Party, Seat, Side, Suit, court_with, finding_for, new_case }
import ./precedents { Precedent }

test "no two choices of related_to follow different judges" (
  docket: Docket,
  suit: Suit,
  barred: Seat?,
  listed: List<Party>,
) {
  state = court_with(docket, listed)
  var case = suit.case(), followed = Set<Text>()
  for number in 1..=docket.size {
    case.filing.related_to = number
    if finding_for(state, case, barred) is :follow(earlier) { followed.add(earlier.judge) }
  }

  expect followed.size <= 1
}

// How one side of a withdrawn case is filed again.
data Refiling { spelling: Party, added: Party?, drops_second: Bool }

// By README.md, adding a real name beside a side's only placeholder makes a new dispute, and so
// does replacing its only unlisted one. So a side is cut or added to, and not both.
fn Side.refiled(self, how: Refiling) -> List<Party> {
  var parties =
    @parties().map(party => if party.matches(how.spelling) { how.spelling } else { party })
  if @first is :doe { return parties }
  if how.drops_second { return [parties[0]] }
  if how.added is some(party) { parties.push(party) }
  parties
}

test "whatever is listed, a withdrawn case that's respelled, cut or added to returns to its judge" (
  plaintiffs: (Side, Refiling),
  defendants: (Side, Refiling),
  listed: List<Party>,
  others: Docket,
) {
  suit = Suit { plaintiffs: plaintiffs.0, defendants: defendants.0 }
  original = Dealt { suit, judge: :a, is_withdrawn: true }
  again = new_case(plaintiffs.0.refiled(plaintiffs.1), defendants.0.refiled(defendants.1))
  expect finding_for(court_with([original], listed), again, none)
    is :follow(Precedent { case: 1, .. })

  // Other judges may have had the dispute too, but that never wins a fresh draw.
  expect finding_for(court_with(others + [original], listed), again, none) is not :next_step
}
