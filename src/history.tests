// Plays generated histories of a small court, and checks each closing against the spec's own words.
// It knows only what it sent and what the server replied.
import server/scenarios
import ./scenes { Court, filing_form, open_court, pass_a_day, with_server }

with scenarios

type Seat = a | b | c
type Party = ann | bo | cy | di | doe  // The last is a placeholder.
type Workload = full | quarter | on_leave | retired

// Whether Doe is named too, beside a side's party.
data Does { beside_plaintiff: Bool, beside_defendant: Bool }

// Typed after each name in a filing or a conflict. It never matters, so the model doesn't keep it.
type Suffix = co | company | corp | corporation | inc | incorporated | ltd | limited

data Suit { plaintiff: Party, defendant: Party, lawyer: Party?, does: Does }

type Step =
  | file(Suit, is_criminal: Bool, related_to: u8?, Suffix?)
  | refile(u8, lawyer: Party?, Does, Suffix?)
  | withdraw(u8)
  | set_judge(Seat, Workload, conflict: Party?, Suffix?)
  | rule_on(u8, confirms: Bool)
  | close

data Seated { duty: Workload = :full, conflict: Party? = none }

data Filed {
  suit: Suit,
  related_to: Int?,
  is_waiting: Bool = true,
  is_withdrawn: Bool = false,
  is_confirmed: Bool = false,  // by the registrar, as related
  judge: Seat? = none,
}

// Case n is `docket[n - 1]`.
data Model { roster: Map<Seat, Seated>, docket: List<Filed> = [] }

fn Suit.has_parties_of(self, other: Suit) -> Bool {
  (@plaintiff, @defendant) == (other.plaintiff, other.defendant)
    or (@plaintiff, @defendant) == (other.defendant, other.plaintiff)
}

fn Suit.shares_a_real_party_with(self, other: Suit) -> Bool {
  [@plaintiff, @defendant].any(party => {
    party is not :doe and (party == other.plaintiff or party == other.defendant)
  })
}

fn Model.may_hear(self, judge: Seat, suit: Suit) -> Bool {
  seated = @roster[judge]
  if seated.duty is :retired { return false }
  conflict = seated.conflict else return true
  if conflict is :doe and (suit.does.beside_plaintiff or suit.does.beside_defendant) {
    return false
  }

  conflict != suit.plaintiff and conflict != suit.defendant and suit.lawyer != conflict
}

fn Model.pick(self, choice: u8) -> Int? {
  if @docket.is_empty() { none } else { Int(choice) % @docket.size + 1 }
}

fn Party.typed(self, suffix: Suffix?) -> Text { "{@name} {suffix?.name else ""}" }

fn list_of(name: Str?) -> List<Str> {
  if name is some(it) { [it] } else { [] }
}

fn side_of(party: Party, has_doe: Bool, suffix: Suffix?) -> Text {
  if has_doe { "{party.typed(suffix)} & Doe" } else { party.typed(suffix) }
}

fn Model.file(
  edit self,
  court: Court,
  suit: Suit,
  case_type: Str,
  related_to: Int?,
  suffix: Suffix?,
) {
  plaintiffs = side_of(suit.plaintiff, suit.does.beside_plaintiff, suffix)
  caption = "{plaintiffs} v {side_of(suit.defendant, suit.does.beside_defendant, suffix)}"
  lawyer = suit.lawyer?.typed(suffix)
  reply = court.typist.post("/cases", filing_form(caption, case_type, list_of(lawyer), related_to))
  @docket.push(Filed { suit, related_to })
  expect reply.int_at("number") == @docket.size
}

fn Model.withdraw(edit self, court: Court, number: Int) {
  if not replace(edit @docket[number - 1].is_withdrawn, true) { court.withdraw(number) }
}

fn Model.close(edit self, court: Court) {
  pass_a_day()
  for at in 0..@docket.size {
    judge = Seat.from_name(court.judge_of(at + 1))
    if @docket[at].is_waiting {
      @check_outcome(@docket[at], judge, court.outcome_of(at + 1))
    } else {
      expect judge == @docket[at].judge
    }

    expect court.judge_of(at + 1) != "waiting"
    @docket[at].judge = judge
    @docket[at].is_waiting = false
  }
}

fn Model.check_outcome(self, case: Filed, judge: Seat?, outcome: Str) {
  if case.is_withdrawn {
    expect judge is none
    return
  }

  if judge is some(seat) { expect @may_hear(seat, case.suit) }

  earlier = @docket.filter(other => {
    other.suit.has_parties_of(case.suit)
      and other.judge is some(seat)
      and @may_hear(seat, case.suit)
  })

  if (earlier.first_where(other => other.is_withdrawn) else earlier.first()) is some(original) {
    expect judge == original.judge
  } else if case.related_to is some(named) {
    if judge is not none and outcome != "drawn" {
      expect judge == @docket[named - 1].judge
      expect case.is_confirmed or case.suit.shares_a_real_party_with(@docket[named - 1].suit)
    }
  } else {
    expect judge is none or outcome == "drawn"
    on_duty =
      Seat.all.filter(seat => @roster[seat].duty is not :on_leave and @may_hear(seat, case.suit))
    expect if judge is some(seat) { on_duty.has(seat) } else { on_duty.is_empty() }
  }
}

fn Model.take_step(edit self, court: Court, step: Step) {
  match step {
    :file(suit, is_criminal, related_to, suffix) => {
      earlier = if related_to is some(choice) { @pick(choice) } else { none }
      @file(court, suit, if is_criminal { "criminal" } else { "civil" }, earlier, suffix)
    }
    :refile(choice, lawyer, does, suffix) => {
      number = @pick(choice) else return
      @close(court)
      @withdraw(court, number)
      @file(court, Suit { ..@docket[number - 1].suit, lawyer, does }, "civil", none, suffix)
    }
    :withdraw(choice) => @withdraw(court, @pick(choice) else return)
    :set_judge(seat, duty, conflict, suffix) => {
      court.set_judge(seat.name, duty.name, list_of(conflict?.typed(suffix)))
      @roster[seat] = Seated { duty, conflict }
    }
    :rule_on(choice, confirms) => {
      number = @pick(choice) else return
      case = @docket[number - 1]
      is_referred = not case.is_waiting and not case.is_withdrawn and case.judge is none
      is_doubted = is_referred and court.outcome_of(number) != "referred []"
      ruled = court.rule_on(number, if confirms and is_doubted { case.related_to } else { none })
      expect (ruled.status() == 200) == is_referred
      if is_referred { @docket[number - 1].is_waiting = true }
      if is_doubted { @docket[number - 1].is_confirmed = confirms }
    }
    :close => @close(court)
  }
}

// A session lasts 30 days, and a step may take one.
type History = List<Step> where it.size <= 28

test "every closing of any history keeps the court's rules" (history: History) {
  set_time_limit(5m)
  with_server(() => {
    court = open_court(["a", "b", "c"])
    var model = Model { roster: Map.of(Seat.all, seat => (seat, Seated {})) }
    for step in history { model.take_step(court, step) }

    model.close(court)
  })
}

// The first deck gives a and b 8 turns each, and adding c starts a second one with another round.
test "a related case takes one of its judge's turns, and withdrawing it gives that back" {
  with_server(() => {
    court = open_court(["a"])
    court.set_judge("b", "full", ["Ann"])
    for _ in 0..7 { _ = court.file("Ann v Acme") }

    pass_a_day()
    for number in 5..=7 { court.withdraw(number) }

    for (duty, caption) in [("half", "Bo v Cy"), ("on_leave", "Di v Ed")] {
      court.set_judge("c", duty)
      _ = court.file(caption)
      pass_a_day()
    }

    // Judge a has four live cases, and b has none, however many of their cards were skipped.
    expect court.auditor.get("/decks/civil/2").json_at("counts") == `{"a":12,"b":16,"c":4}`
  })
}
