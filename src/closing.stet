// The daily deal. The clock starts it and the cases go in the order that they were entered, so
// nobody chooses when or how it runs.
import codec
import time { Date }
import server/http
import server/jobs
import server/saved_state { Tx }
import ./cases { Case, Drawn, Outcome, Referral }
import ./dealer { Share }
import ./judges { Judge }
import ./state { database, Entry, State }

// Other writers wait for a change, so a day is dealt in several.
const cases_per_change = 20

pub fn add_job(edit router: http.Router<Text>) {
  router.background(
    () => jobs.when_due(database, state => state.days.times(it => it.due), deal_some)
  )
}

fn deal_some(edit state: State, edit _tx: Tx, date: Date) {
  roster = state.judges.all().to_map()
  for number in state.cases.all_with_key(it => it.waiting, date).limit(cases_per_change).keys() {
    deal_case(edit state, roster, number)
  }

  var day = state.days.get(date) else panic("a day that's due is there")
  is_done = state.cases.count_by(it => it.waiting, date) == 0
  day.due = if is_done { none } else { day.due.map(due => due + 1ms) }
  state.days.put(date, day)
}

fn deal_case(edit state: State, roster: Map<Text, Judge>, number: Int) {
  var case = state.cases.get(number) else panic("a case that's waiting is there")
  involved = case.filing.involved()
  outcome = if case.withdrawn is none {
    draw(edit state, roster, number, case, involved)
  } else {
    :withdrawn
  }

  conflicted =
    roster.filter_map((id, judge) => if judge.has_conflict(involved) { copy id } else { none })
  state.lists.insert((case.day, number), Entry { outcome, conflicted })
  case.outcome = outcome
  state.cases.put(number, case)
}

fn draw(
  edit state: State,
  roster: Map<Text, Judge>,
  number: Int,
  case: Case,
  involved: [Text],
) -> Outcome {
  var shares = Map<Text, Share>(), barred = Set<Text>()
  for id, judge in roster {
    shares[id] = Share.of(judge.duty.share) else continue  // They're on leave, or have retired.
    if not judge.is_eligible(involved) { barred.add(id) }
  }

  case_type = case.filing.case_type
  fresh_seed = codec.hex(Random.bytes(32))
  dealt = state.edit_dealer(case_type, it => it.deal(number, shares, barred, fresh_seed))
    else return :referred(Referral { reason: :no_eligible_judge })
  if dealt.finished is some(deck) { state.finished_decks.insert((case_type, deck.number), deck) }

  :drawn(Drawn { judge: dealt.draw.judge, deck: dealt.deck, skipped: dealt.draw.skipped })
}
