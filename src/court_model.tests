// README.md's steps for giving a case its judge, written plainly over a list of all the cases. It
// shares no code with the server, and its names are already in one spelling.

pub type Seat = a | b | c

pub table Workload | share: Int {
  full             | 8
  quarter          | 2
  on_leave         | 0
  retired          | 0
}

pub data Seated { duty: Workload = :full, conflict: Text? = none }

pub const placeholder: Str = "doe"

pub data Suit { plaintiffs: List<Text>, defendants: List<Text>, lawyers: List<Text> = [] }

fn compared(side: [Text]) -> Set<Text> {
  real = side.filter(name => name != placeholder)
  if real.is_empty() { Set.of(side) } else { Set.of(real) }
}

fn Suit.sides(self) -> (Set<Text>, Set<Text>) {
  (compared(@plaintiffs), compared(if @defendants.is_empty() { @plaintiffs } else { @defendants }))
}

fn Suit.has_sides_of(self, other: Suit) -> Bool {
  (ours, theirs) = (@sides(), other.sides())
  ours == theirs or ours == (theirs.1, theirs.0)
}

fn Suit.names(self, party: Text) -> Bool { @plaintiffs.has(party) or @defendants.has(party) }

pub type Reason = no_eligible_judge | several_earlier_judges | unconfirmed_relation

pub data Referral { reason: Reason, earlier_cases: List<Int> = [] }

// What a closing has to do with a case.
pub type Verdict = leave_out | draw | follow(Int) | refer(Referral)

pub data Ruling { earlier_cases: List<Int>, follows: Int? }

pub data Filed {
  number: Int,
  suit: Suit,
  case_type: Text,
  related_to: Int?,
  is_waiting: Bool = true,
  is_withdrawn: Bool = false,
  judge: Seat? = none,
  referral: Referral? = none,
  rulings: List<Ruling> = [],
  recused: List<Seat> = [],
}

pub fn Filed.is_sealed(self) -> Bool { @is_waiting and @rulings.is_empty() and @recused.is_empty() }

// Case n is `docket[n - 1]`.
pub data Model { roster: Map<Seat, Seated>, docket: List<Filed> = [], formal: List<Text> = [] }

pub fn Model.may_hear(self, judge: Seat, suit: Suit) -> Bool {
  seated = @roster[judge]
  if seated.duty is :retired { return false }
  if @docket.any(other => other.recused.has(judge) and @bears_on(suit, other)) { return false }
  conflict = seated.conflict else return true
  not suit.names(conflict) and not suit.lawyers.has(conflict)
}

pub fn Model.conflicted(self, suit: Suit) -> List<Seat> {
  Seat.all.filter(seat => @roster[seat].duty is not :retired and not @may_hear(seat, suit))
}

pub fn Model.live_cases(self, judge: Seat) -> List<Filed> {
  @docket.filter(case => case.judge == judge and not case.is_withdrawn)
}

// Returns the numbers of the cases that a lookup finds.
pub fn Model.look_up(self, name: Text) -> List<Int> {
  @docket
    .filter(case => not case.is_sealed() and (case.suit.names(name) or case.suit.lawyers.has(name)))
    .map(case => case.number)
}

// Returns the judges who could be drawn for the suit.
pub fn Model.available(self, suit: Suit) -> List<Seat> {
  Seat.all.filter(seat => @roster[seat].duty.share > 0 and @may_hear(seat, suit))
}

pub fn Model.verdict_on(self, case: Filed) -> Verdict {
  if case.is_withdrawn { return :leave_out }
  if (@by_parties(case) else @by_relation(case)) is some(verdict) { return verdict }
  if @available(case.suit).is_empty() { return :refer(Referral { reason: :no_eligible_judge }) }
  :draw
}

// Returns the number of the first withdrawn case, or else of the first of all.
fn first_of(cases: [Filed]) -> Int? {
  (cases.first_where(case => case.is_withdrawn) else cases.first())?.number
}

fn Model.is_alone_on(self, side: Set<Text>) -> Bool {
  not side.any(name => name != placeholder and not @formal.has(name))
}

fn Model.share_a_name(self, side: Set<Text>, earlier: Set<Text>, is_withdrawn: Bool) -> Bool {
  times_alone = Int(@is_alone_on(side)) + Int(@is_alone_on(earlier))
  side.any(name => {
    earlier.has(name) and (not @formal.has(name) or times_alone >= if is_withdrawn { 1 } else { 2 })
  })
}

fn Model.is_same_dispute(self, suit: Suit, earlier: Filed) -> Bool {
  ((suing, sued), (one, other)) = (suit.sides(), earlier.suit.sides())
  [(one, other), (other, one)].any(((first, second)) => {
    @share_a_name(suing, first, earlier.is_withdrawn)
      and @share_a_name(sued, second, earlier.is_withdrawn)
  })
}

// Whether step 1 or step 2 finds the earlier case.
fn Model.bears_on(self, suit: Suit, earlier: Filed) -> Bool {
  earlier.suit.has_sides_of(suit) or @is_same_dispute(suit, earlier)
}

fn Model.by_parties(self, case: Filed) -> Verdict? {
  earlier = @docket.filter(other => {
    other.judge is some(seat) and @may_hear(seat, case.suit) and @bears_on(case.suit, other)
  })

  if first_of(earlier.filter(other => other.suit.has_sides_of(case.suit))) is some(number) {
    return :follow(number)
  }

  choices = Seat.all.filter_map(seat => first_of(earlier.filter(other => other.judge == seat)))
  if choices.size <= 1 { return :follow(try choices.first()) }
  if case.rulings.last()?.follows is some(chosen) and earlier.any(other => other.number == chosen) {
    return :follow(chosen)
  }

  :refer(Referral { reason: :several_earlier_judges, earlier_cases: choices.sorted() })
}

fn Model.by_relation(self, case: Filed) -> Verdict? {
  named = @docket[(try case.related_to) - 1]

  // Steps 1 and 2 found nobody, so a ruling for any other case has lapsed.
  standing = case.rulings.filter(each => each.follows is none or each.follows == named.number)
  ruling = standing.last_where(each => each.earlier_cases.has(named.number))
  if ruling is some(made) and made.follows != named.number { return none }

  doubt = Verdict.refer(Referral { reason: :unconfirmed_relation, earlier_cases: [named.number] })
  judge = named.judge else return if named.is_withdrawn { none } else { doubt }
  if not @may_hear(judge, case.suit) { return none }

  parties = case.suit.plaintiffs + case.suit.defendants
  is_backed = parties.any(party => named.suit.names(party) and @points_to(party, judge))
  is_opposed = Seat.all.any(other => {
    other != judge and @may_hear(other, case.suit) and parties.any(it => @points_to(it, other))
  })

  if ruling is not none or (is_backed and not is_opposed) { :follow(named.number) } else { doubt }
}

fn Model.points_to(self, party: Text, judge: Seat) -> Bool {
  had = @docket.filter(case => case.suit.names(party)).filter_map(case => case.judge)
  party != placeholder
    and not @formal.has(party)
    and had.has(judge)
    and had.all(seat => seat == judge)
}
