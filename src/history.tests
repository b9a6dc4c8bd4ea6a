// Plays generated histories of a small court. It checks each closing against court_model.tests, and
// each deck against deck_model.tests, and knows only what it sent and what the server replied.
import json
import server/scenarios
import ./court_model { Filed, Model, Ruling, Seat, Seated, Suit, Workload, placeholder }
import ./deck_model { Draw, Replay, Shoe }
import ./scenes { Court, filing_form, logged_in, open_court, pass_a_day, with_server }

with scenarios

type Party = ann | bo | cy | di | ed | flo | doe  // The last is a placeholder.
type Kind = civil | criminal

// Typed after each name in a filing or a conflict. It never matters, so the model doesn't keep it.
type Suffix = co | company | corp | corporation | inc | incorporated | ltd | limited

data Side { first: Party, second: Party? = none }

// The rest of a filing. The first two say whether Doe is named too, beside a side's parties.
data Details {
  doe_sues: Bool = false,
  doe_is_sued: Bool = false,
  lawyer: Party? = none,
  kind: Kind = :civil,
  related_to: u8? = none,
  suffix: Suffix? = none,
}

type Batch = Int where 1 <= it <= 8

// A u8 picks one of the cases so far, or of a referral's choices.
type Step =
  | file(Side, defendants: Side?, Details)
  | refile(u8, is_reversed: Bool, Details)
  | join(u8, u8, Details)                        // a case with the parties of two others
  | file_strangers(Batch, Kind, lawyer: Party?)  // enough of these use up a deck
  | withdraw(u8)
  | set_judge(Seat, Workload, conflict: Party?, Suffix?)
  | list_formal(List<Party>, Suffix?)
  | rule_on(u8, follows: u8?)
  | rule_on_referrals(choice: u8?)
  | recuse(u8, also: List<u8>)  // more of that judge's cases
  | close

data Play { court: Court, model: Model, shoes: Map<Text, Shoe> }

fn names_of(parties: [Party?]) -> List<Text> { parties.filter_map(party => "{(try party).name}") }

fn Side.names(self) -> List<Text> { names_of([@first, @second]) }

fn typed(names: [Text], suffix: Suffix?) -> List<Text> {
  names.map(name => "{name} {suffix?.name else ""}")
}

fn pick(numbers: [Int], choice: u8?) -> Int? {
  if numbers.is_empty() { none } else { numbers[Int(try choice) % numbers.size] }
}

fn Play.pick_case(self, choice: u8?) -> Int? { pick(@model.docket.map(it => it.number), choice) }

fn Play.file(edit self, plaintiffs: [Text], defendants: [Text], details: Details) {
  var suit = Suit { plaintiffs, defendants, lawyers: names_of([details.lawyer]) }
  if details.doe_sues { suit.plaintiffs.push(placeholder) }
  if details.doe_is_sued and not defendants.is_empty() { suit.defendants.push(placeholder) }

  sides = [suit.plaintiffs, suit.defendants].filter(side => not side.is_empty())
  caption = sides.map(side => typed(side, details.suffix).join(" & ")).join(" v ")
  (case_type, related_to) = (details.kind.name, @pick_case(details.related_to))
  lawyers = typed(suit.lawyers, details.suffix)
  form = filing_form(caption, case_type, lawyers.map(it => it[..]), related_to)
  number = @court.typist.post("/cases", form).int_at("number")
  @model.docket.push(Filed { number, suit, case_type, related_to })
  expect number == @model.docket.size
}

// Files a case whose parties have never been in court.
fn Play.file_stranger(edit self, kind: Kind, lawyer: Party? = none) {
  @file(["firm {@model.docket.size}"], [], Details { kind, lawyer })
}

// Returns the side as it would be typed again, without a placeholder that stood beside a name.
fn without_doe(side: [Text]) -> List<Text> {
  real = side.filter(name => name != placeholder)
  if real.is_empty() { side } else { real }
}

fn Play.withdraw(edit self, number: Int) {
  edit case = @model.docket[number - 1]
  if case.is_withdrawn { return }

  @court.withdraw(number)
  case.is_withdrawn = true
  case.referral = none
  if case.judge is some(seat) { @shoes[case.case_type].add_turns(seat.name, 1) }
}

fn Play.rule_on(edit self, number: Int, follows: Int?) {
  status = @court.rule_on(number, follows).status()
  edit case = @model.docket[number - 1]
  referral = case.referral else {
    expect status == if case.is_sealed() { 404 } else { 409 }
    return
  }

  is_allowed = if follows is some(earlier) {
    referral.earlier_cases.has(earlier)
  } else {
    referral.reason is not :several_earlier_judges
  }

  expect status == if is_allowed { 200 } else { 400 }
  if is_allowed {
    case.rulings.push(Ruling { earlier_cases: referral.earlier_cases, follows })
    case.referral = none
    case.is_waiting = true
  }
}

// Recuses the case's judge from it, and from some of their other live cases.
fn Play.recuse(edit self, number: Int, also: [u8]) {
  seat = @model.docket[number - 1].judge else :a
  theirs = @model.live_cases(seat).map(case => case.number)
  numbers = also.filter_map(choice => pick(theirs, choice)) + [number]
  status = @court.recuse(seat.name, numbers).status()
  expect status == if numbers.size > 1_000 { 400 } else if theirs.has(number) { 200 } else { 409 }
  if status != 200 { return }

  for recused in Set.of(numbers) {
    edit case = @model.docket[recused - 1]
    case.recused.push(seat)
    case.judge = none
    case.is_waiting = true
    @shoes[case.case_type].add_turns(seat.name, 1)
  }

  @check_live_cases(seat)
}

fn Play.check_live_cases(self, seat: Seat) {
  expect @court.cases_of(seat.name)
    == @model.live_cases(seat).map(case => (case.number, not @model.may_hear(seat, case.suit)))
}

fn Play.check_lookups(self) {
  for party in Party.all {
    expect @court.look_up(party.name, limit: 3) == @model.look_up(party.name)
  }
}

fn Play.close(edit self) {
  @check_lookups()  // The day's filings are still sealed.
  pass_a_day()
  waiting = @model.docket.filter(case => case.is_waiting).map(case => case.number)
  if waiting.first() is some(first) {
    day = @court.auditor.get("/cases/{first}").text_at("day")
    list = json.parse(@court.auditor.get("/lists/{day}?limit=1000").body)
    expect list.at("items").items().map(entry => entry.at("number").int()) == waiting
    for entry in list.at("items").items() { @check_entry(entry) }
  }

  for case in @model.docket {
    status = if case.is_withdrawn { "withdrawn" } else { "referred" }
    expect @court.judge_of(case.number) == (case.judge?.name else status)
  }

  for seat in Seat.all { @check_live_cases(seat) }
  for kind in Kind.all { @check_open_deck(kind) }
}

fn Play.check_open_deck(edit self, kind: Kind) {
  edit decks = @shoes[kind.name].decks
  if decks.is_empty() { return }

  shown = @court.auditor.get("/decks/{kind.name}")
  expect shown.int_at("open.number") == decks.size
  expect @court.auditor.get("/decks/{kind.name}/{decks.size}").status() == 404

  edit open = decks[decks.size - 1]
  expect open.commitment is none or open.commitment == shown.text_at("open.commitment")
  open.commitment = shown.text_at("open.commitment")
}

fn Play.check_entry(edit self, entry: json.Node) {
  var case = @model.docket[entry.at("number").int() - 1]
  conflicted = entry.at("conflicted").items().map(id => Seat.from_name(id.text()))
  expect conflicted == @model.conflicted(case.suit).map(seat => some(seat))
  if case.recused.is_empty() {
    expect entry.get("recused") is none
  } else {
    expect entry.at("recused").json() == json.encode(case.recused.map(seat => "{seat.name}"))
  }

  outcome = entry.at("outcome")
  kind = outcome.at("kind").text()
  case.judge = Seat.from_name(outcome.at("judge").opt_text() else "")
  match @model.verdict_on(case) {
    :leave_out => expect kind == "withdrawn"
    :draw => {
      expect kind == "drawn"
      expect case.judge is some(seat) and @model.available(case.suit).has(seat)
      @check_draw(case, outcome)
    }
    :follow(number) => {
      earlier = @model.docket[number - 1]
      expect kind == if earlier.is_withdrawn { "refiled" } else { "related" }
      expect outcome.at("earlier_case").int() == number and case.judge == earlier.judge
      @shoes[case.case_type].add_turns(outcome.at("judge").text(), -1)
    }
    :refer(referral) => {
      expect kind == "referred" and outcome.at("reason").text() == referral.reason.name
      expect outcome.at("earlier_cases").decode<List<Int>>() == referral.earlier_cases
      case.referral = referral
    }
  }

  case.is_waiting = false
  @model.docket[case.number - 1] = case
}

fn Play.check_draw(edit self, case: Filed, outcome: json.Node) {
  var shares = Map<Text, Int>(), barred = Set<Text>()
  for seat, seated in @model.roster {
    if seated.duty.share == 0 { continue }
    shares[seat.name] = seated.duty.share
    if @model.conflicted(case.suit).has(seat) { barred.add(seat.name) }
  }

  (skipped, judge) = (outcome.at("skipped").decode<List<Text>>(), outcome.at("judge").text())
  deck = @shoes[case.case_type].record(Draw { case: case.number, barred, skipped, judge }, shares)
  expect outcome.at("deck").int() == deck
}

// Replays every deck. Each change of duty here finishes the open ones, so the last to be replayed
// are made after the history, from the turns that it left each judge.
fn Play.audit(edit self) {
  @court = Court {
    registrar: logged_in("reg"),
    typist: logged_in("tia"),
    auditor: logged_in("aud"),
  }

  for duty in [Workload.quarter, :full, :quarter] {
    for seat in Seat.all { @take_step(:set_judge(seat, duty, none, none)) }
    for kind in Kind.all { @file_stranger(kind) }
    @close()
  }

  var seeds = Set<Text>()
  for case_type, shoe in @shoes {
    for at, pack in shoe.decks[..shoe.decks.size - 1] {
      replay = json.decode<Replay>(@court.auditor.get("/decks/{case_type}/{at + 1}").body)
      pack.check_replay(replay)

      // A seed that was used twice would give away the later deck.
      expect not seeds.has(replay.seed)
      seeds.add(replay.seed)
    }
  }
}

fn Play.take_step(edit self, step: Step) {
  match step {
    :file(plaintiffs, defendants, details) => {
      @file(plaintiffs.names(), defendants?.names() else [], details)
    }
    :refile(choice, is_reversed, details) => {
      number = @pick_case(choice) else return
      @close()
      @withdraw(number)
      suit = @model.docket[number - 1].suit
      var one = without_doe(suit.plaintiffs), other = without_doe(suit.defendants)
      if is_reversed and not other.is_empty() { swap(edit one, edit other) }
      @file(one, other, details)
    }
    :join(first, second, details) => {
      one = @model.docket[(@pick_case(first) else return) - 1].suit
      other = @model.docket[(@pick_case(second) else return) - 1].suit
      plaintiffs = Set.of(one.plaintiffs + other.plaintiffs).keys()
      @file(plaintiffs, Set.of(one.defendants + other.defendants).keys(), details)
    }
    :file_strangers(count, kind, lawyer) => for _ in 0..count { @file_stranger(kind, lawyer) }
    :withdraw(choice) => @withdraw(@pick_case(choice) else return)
    :set_judge(seat, duty, conflict, suffix) => {
      conflicts = names_of([conflict])
      @court.set_judge(seat.name, duty.name, typed(conflicts, suffix).map(it => it[..]))
      @model.roster[seat] = Seated { duty, conflict: conflicts.first() }
    }
    :list_formal(listed, suffix) => {
      @model.formal = listed.map(party => "{party.name}")
      @court.list_formal(typed(@model.formal, suffix).map(it => it[..]))
    }
    :rule_on(choice, follows) => @rule_on(@pick_case(choice) else return, @pick_case(follows))
    :rule_on_referrals(choice) => {
      @close()
      for case in copy @model.docket {
        if case.referral is some(open) { @rule_on(case.number, pick(open.earlier_cases, choice)) }
      }
    }
    :recuse(choice, also) => @recuse(@pick_case(choice) else return, also)
    :close => @close()
  }
}

// A session lasts 30 days, and a step may take one.
type History = List<Step> where it.size <= 28

fn play_out(history: [Step]) -> Model {
  var model = Model { roster: Map.of(Seat.all, seat => (seat, Seated {})) }
  with_server(() => {
    shoes: Map<Text, Shoe> = Map.of(Kind.all, kind => ("{kind.name}", Shoe {}))
    var play = Play { court: open_court(["a", "b", "c"]), model, shoes }
    for step in history { play.take_step(step) }

    play.close()
    play.audit()
    model = play.model
  })

  model
}

test "every closing of any history keeps the court's rules" (history: History) {
  set_time_limit(5m)
  _ = play_out(history)
}

fn suit_of(plaintiff: Party, defendant: Party) -> Step {
  :file(Side { first: plaintiff }, Side { first: defendant }, Details {})
}

// Case 3 has the parties of cases 1 and 2, which are a's and b's, and case 4 is a copy of case 1.
// The registrar's first answer to the referral is a fresh draw, which is refused.
const two_judges: List<Step> = [
  :set_judge(:b, :full, :ann, none),
  :set_judge(:c, :on_leave, none, none),
  suit_of(:ann, :bo),
  :close,
  :set_judge(:a, :full, :cy, none),
  :set_judge(:b, :full, none, none),
  suit_of(:cy, :di),
  :close,
  :set_judge(:a, :full, none, none),
  :set_judge(:c, :full, none, none),
  :join(0, 1, Details {}),
  suit_of(:ann, :bo),
  :rule_on_referrals(none),
]

// Few generated histories get this far by themselves.
test "any history after a ruling between two judges keeps them too" (choice: u8, later: History) {
  set_time_limit(5m)
  model = play_out(two_judges + [:rule_on_referrals(choice)] + later.first_items(12))
  expect model.docket[2].rulings[0].earlier_cases == [1, 2]
}

// With only three parties, most of a history's cases have one in common.
type Regular = Int where 0 <= it < 3

data Crowded {
  plaintiffs: (Regular, Regular),
  defendants: (Regular, Regular),
  related_to: u8?,
  then_recuse: (u8, List<u8>)?,
  then_withdraw: u8?,
  then_list: List<Regular>?,
}

fn side_of(regulars: (Regular, Regular)) -> Side {
  Side { first: Party.all[regulars.0], second: Party.all[regulars.1] }
}

fn Crowded.steps(self) -> List<Step> {
  var steps: List<Step> = [
    :file(side_of(@plaintiffs), side_of(@defendants), Details { related_to: @related_to }),
    :close,
  ]
  if @then_recuse is some((choice, also)) { steps.push(:recuse(choice, also)) }
  if @then_withdraw is some(choice) { steps.push(:withdraw(choice)) }
  if @then_list is some(listed) {
    steps.push(:list_formal(listed.map(at => Party.all[at]), none))
  }

  steps
}

test "any history of a few parties, some of them listed, keeps them too" (
  listed: Regular,
  cases: List<Crowded>,
) {
  set_time_limit(5m)
  _ = play_out(
    [Step.list_formal([Party.all[listed]], none)]
      + cases.first_items(12).flat_map(case => case.steps())
  )
}
