// Small generated dockets, for tests of steps 1 to 3 and the record of disputes that have no
// server.
import ./captions { Caption }
import ./cases { Case, Drawn }
import ./dispute_record
import ./disputes
import ./formal_parties { FormalParties }
import ./names { Name }
import ./precedents { Finding }
import ./relations
import ./samples { signed, waiting_case }
import ./state { State }

pub type Seat = a | b | c

pub table Party | typed: Str {
  eve           | "Eve"
  flo           | "Flo"
  gus           | "Gus"
  doe           | "John Doe"
  joined        | "Walmart"
  marked        | "Wal-Mart"
  parted        | "Wal Mart"
}

pub data Side { first: Party, second: Party? }
pub data Suit { plaintiffs: Side, defendants: Side? }
pub data Dealt { suit: Suit, judge: Seat, is_withdrawn: Bool }

pub type Docket = List<Dealt> where it.size <= 6

// By README.md, "Wal-Mart" matches the other two, which don't match each other.
pub fn Party.matches(self, other: Party) -> Bool {
  self == other or (self, other) is (:marked, :joined | :parted) | (:joined | :parted, :marked)
}

pub fn Side.parties(self) -> List<Party> { [some(@first), @second].filter_map(party => party) }

pub fn new_case(plaintiffs: [Party], defendants: [Party]) -> Case {
  waiting_case(plaintiffs.map(party => copy party.typed), defendants.map(party => copy party.typed))
}

pub fn Suit.case(self) -> Case {
  new_case(@plaintiffs.parties(), @defendants?.parties() else [])
}

pub fn court_with(docket: [Dealt], listed: [Party] = []) -> State {
  var state = State {}
  state.formal_parties = Frozen.of(FormalParties(listed.map(party => Name(copy party.typed))))
  for at, dealt in docket {
    var case = dealt.suit.case()
    case.outcome = :drawn(Drawn { judge: dealt.judge.name, deck: 1, skipped: [] })
    if dealt.is_withdrawn { case.withdrawn = signed }
    dispute_record.remember(edit state, at + 1, case, dealt.judge.name)
    state.cases.insert(at + 1, case)
  }

  state
}

// Steps 1 to 3, as a closing takes them.
pub fn finding_for(state: State, case: Case, barred: Seat?) -> Finding {
  eligible: Set<Text> = Set.of(Seat.all.filter(seat => barred != seat).map(seat => "{seat.name}"))
  by_parties =
    disputes.find_by_parties(state, case, Caption(case.filing, state.formal_parties), eligible)
  if by_parties is :next_step {
    relations.find_by_relation(state, case, eligible)
  } else {
    by_parties
  }
}

pub fn against_eve(party: Party) -> Suit {
  Suit {
    plaintiffs: Side { first: party, second: none },
    defendants: Side { first: :eve, second: none },
  }
}
