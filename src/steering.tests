// Tries each way that a typist could enter a filing, on generated dockets. These tests have no
// server, so they run many times.
import time { Date }
import ./captions { Caption }
import ./cases { Case, Drawn, Filing }
import ./dispute_record
import ./dispute_search
import ./disputes
import ./formal_parties { FormalParties }
import ./names { Name }
import ./precedents { Finding, Precedent }
import ./relations
import ./stamp { Stamp }
import ./state { State }

type Seat = a | b | c

table Party | typed: Str {
  eve       | "Eve"
  flo       | "Flo"
  gus       | "Gus"
  doe       | "John Doe"
  joined    | "Walmart"
  marked    | "Wal-Mart"
  parted    | "Wal Mart"
}

data Side { first: Party, second: Party? }
data Suit { plaintiffs: Side, defendants: Side? }
data Dealt { suit: Suit, judge: Seat, is_withdrawn: Bool }

type Docket = List<Dealt> where it.size <= 6

const signed = Stamp { by: "tia", at: Moment.epoch() }

// By README.md, "Wal-Mart" matches the other two, which don't match each other.
fn Party.matches(self, other: Party) -> Bool {
  self == other or (self, other) is (:marked, :joined | :parted) | (:joined | :parted, :marked)
}

fn Side.parties(self) -> List<Party> { [some(@first), @second].filter_map(party => party) }

fn new_case(plaintiffs: [Party], defendants: [Party]) -> Case {
  filing = Filing {
    case_type: "civil",
    plaintiffs: plaintiffs.map(party => copy party.typed),
    defendants: defendants.map(party => copy party.typed),
    lawyers: [],
  }

  Case { filing, typist_id: "tia", entered: signed, day: Date { year: 1970, month: 1, day: 1 } }
}

fn Suit.case(self) -> Case {
  new_case(@plaintiffs.parties(), @defendants?.parties() else [])
}

fn court_with(docket: [Dealt], listed: [Party] = []) -> State {
  var state = State {}
  state.formal_parties = Frozen.of(FormalParties(listed.map(party => Name(copy party.typed))))
  for at, dealt in docket {
    var case = dealt.suit.case()
    case.outcome = :drawn(Drawn { judge: dealt.judge.name, deck: 1, skipped: [] })
    if dealt.is_withdrawn { case.withdrawn = signed }
    dispute_record.remember(edit state, at + 1, case, dealt.judge.name)
    state.cases.insert(at + 1, case)
  }

  state
}

// Steps 1 to 3, as a closing takes them.
fn finding_for(state: State, case: Case, barred: Seat?) -> Finding {
  eligible: Set<Text> = Set.of(Seat.all.filter(seat => barred != seat).map(seat => "{seat.name}"))
  by_parties =
    disputes.find_by_parties(state, case, Caption(case.filing, state.formal_parties), eligible)
  if by_parties is :next_step {
    relations.find_by_relation(state, case, eligible)
  } else {
    by_parties
  }
}

test "no two choices of related_to follow different judges" (
  docket: Docket,
  suit: Suit,
  barred: Seat?,
  listed: List<Party>,
) {
  state = court_with(docket, listed)
  var case = suit.case(), followed = Set<Text>()
  for number in 1..=docket.size {
    case.filing.related_to = number
    if finding_for(state, case, barred) is :follow(earlier) { followed.add(earlier.judge) }
  }

  expect followed.size <= 1
}

fn against_eve(party: Party) -> Suit {
  Suit {
    plaintiffs: Side { first: party, second: none },
    defendants: Side { first: :eve, second: none },
  }
}

test "each of a judge's cases is found by its own names, whatever came before or after it" (
  earlier: List<(Party, Bool)>,
  party: Party,
) {
  docket = earlier.map(((name, is_withdrawn)) => Dealt {
    suit: against_eve(name),
    judge: :a,
    is_withdrawn,
  })

  state = court_with(docket)
  is_known = earlier.any(((name, _)) => name.matches(party))
  expect (finding_for(state, against_eve(party).case(), none) is :follow(_)) == is_known
  if party is not :eve {
    expect (dispute_search.only_judge(state, names.keys_of(party.typed)) == "a") == is_known
  }
}

test "forgetting a judge's live cases leaves the disputes as if they'd never had them" (
  earlier: List<(Party, Seat, Bool)>,
  choices: List<u8>,
) {
  var state = court_with(earlier.map(((name, judge, is_withdrawn)) => {
    Dealt { suit: against_eve(name), judge, is_withdrawn }
  }))

  for choice in choices {
    number = Int(choice) % (earlier.size + 1)
    if state.cases.get(number)?.charged_to() is none { continue }
    dispute_record.forget(edit state, number)
    state.cases.remove(number)
  }

  var rest = State {}
  for (number, case) in state.cases.all().to_list() {
    dispute_record.remember(edit rest, number, case, case.judge() else panic("each has a judge"))
  }

  expect state.disputes.all().to_list() == rest.disputes.all().to_list()
}

// How one side of a withdrawn case is filed again.
data Refiling { spelling: Party, added: Party?, drops_second: Bool }

// By README.md, adding a real name beside a side's only placeholder makes a new dispute, and so
// does replacing its only unlisted one. So a side is cut or added to, and not both.
fn Side.refiled(self, how: Refiling) -> List<Party> {
  var parties =
    @parties().map(party => if party.matches(how.spelling) { how.spelling } else { party })
  if @first is :doe { return parties }
  if how.drops_second { return [parties[0]] }
  if how.added is some(party) { parties.push(party) }
  parties
}

test "whatever is listed, a withdrawn case that's respelled, cut or added to returns to its judge" (
  plaintiffs: (Side, Refiling),
  defendants: (Side, Refiling),
  listed: List<Party>,
  others: Docket,
) {
  suit = Suit { plaintiffs: plaintiffs.0, defendants: defendants.0 }
  original = Dealt { suit, judge: :a, is_withdrawn: true }
  again = new_case(plaintiffs.0.refiled(plaintiffs.1), defendants.0.refiled(defendants.1))
  expect finding_for(court_with([original], listed), again, none)
    is :follow(Precedent { case: 1, .. })

  // Other judges may have had the dispute too, but that never wins a fresh draw.
  expect finding_for(court_with(others + [original], listed), again, none) is not :next_step
}
