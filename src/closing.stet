// The daily deal. The clock starts it and the cases go in the order that they were entered, so
// nobody chooses when or how it runs.
part steps

import codec
import time { Date }
import server/http
import server/jobs
import server/saved_state { Tx }
import ./captions { Caption }
import ./cases { Case, Drawn, Followed, Outcome, Reason, Referral }
import ./dealer { Dealer }
import ./dispute_record
import ./dispute_search
import ./disputes
import ./judges { Bench, Judge }
import ./precedents { Precedent }
import ./recusal_record
import ./relations
import ./state {
  database, Entry, State, conflicts_are_real, keeps_turns, names_conflicts, no_turn_is_lost,
  recusals_hold, refilings_return,
}

// Other writers wait for a change, so a day is dealt in several. Cases with hundreds of parties
// can be slow to match, and a change that ran too long would be stopped each time that it was
// tried.
const cases_per_change = 20
const time_per_change = 100ms

pub fn add_job(edit router: http.Router<Text>) {
  router.background(
    () => jobs.when_due(database, state => state.days.times(it => it.due), deal_some)
  )
}

// Whether each case is as it was, or else was waiting and has been dealt.
spec fn are_dealt_properly(before: State, after: State) -> Bool {
  every number: Int {
    identical(after.cases.row(number), before.cases.row(number))
      or is_dealt_properly(before, after, number)
  }
}

spec fn is_dealt_properly(before: State, after: State, number: Int) -> Bool {
  was = before.cases.row(number) else return false
  case = after.cases.row(number) else return false
  was.outcome is none
    and case.outcome is not none
    and identical(case, Case { ..was, outcome: case.outcome })
    and if case.judge() is some(id) {
      was.withdrawn is none and before.may_hear(id, case.filing)
    } else {
      was.withdrawn is not none or case.outcome is some(:referred(_))
    }
}

spec fn keeps_records(before: State, after: State) -> Bool {
  keeps_lists = every key: (Date, Int) {
    before.lists.row(key) is none or identical(after.lists.row(key), before.lists.row(key))
  }

  keeps_decks = every key: (Text, Int) {
    before.finished_decks.row(key) is none
      or identical(after.finished_decks.row(key), before.finished_decks.row(key))
  }

  keeps_lists and keeps_decks
}

spec fn lists_new_outcomes(before: State, after: State) -> Bool {
  every number: Int {
    identical(after.cases.row(number), before.cases.row(number)) or is_listed(after, number)
  }
}

spec fn is_listed(state: State, number: Int) -> Bool {
  state.cases.row(number) is some(case)
    and state.lists.row((case.day, number)) is some(entry)
    and identical(case.outcome, some(entry.outcome))
}

fn deal_some(edit state: State, edit _tx: Tx, date: Date) {
  claim are_dealt_properly(old state, state)
  claim keeps_records(old state, state) and lists_new_outcomes(old state, state)
  claim no_turn_is_lost(old state, state)
  claim identical(state.recused, old state.recused)
  claim if recusal_record.agree_with_cases(old state) { recusals_hold(old state, state) }
  claim conflicts_are_real(old state, state)
  claim if dispute_record.agree_with_cases(old state) { dispute_record.agree_with_cases(state) }
  claim if dispute_record.agree_with_cases(old state) { refilings_return(old state, state) }

  // Anyone who could guess a deck's seed would know its cards.
  claim before Dealer.deal(_, _, _, _, seed) {
    last Random.bytes(size) returned bytes and size >= 32 and seed == codec.hex(bytes)
  }

  roster = state.judges.all().to_map()
  prove every id: Text { identical(roster.get(id), state.judges.row(id)) }
  started = Clock.monotonic()
  waiting = state.cases.all_with_key(it => it.waiting, date).limit(cases_per_change).keys()

  // A dealer can be large, so each is copied out of its table just once for the whole batch.
  var in_hand = Map<Text, Dealer>()
  for at, number in waiting {
    invariant identical(state.judges, old state.judges)
    invariant identical(state.recused, old state.recused)
    invariant identical(state.formal_parties, old state.formal_parties)
    invariant every later in at..waiting.size {
      identical(state.cases.row(waiting[later]), (old state).cases.row(waiting[later]))
    }

    invariant are_dealt_properly(old state, state)
    invariant keeps_records(old state, state) and lists_new_outcomes(old state, state)
    invariant conflicts_are_real(old state, state)
    invariant identical(state.dealers, old state.dealers)
    invariant every case_type: Text {
      keeps_turns(
        old state,
        state,
        case_type,
        in_hand.get(case_type) else state.dealer_for(case_type),
      )
    }

    invariant if dispute_record.agree_with_cases(old state) {
      dispute_record.agree_with_cases(state)
    }

    invariant if dispute_record.agree_with_cases(old state) { refilings_return(old state, state) }

    case_type = state.cases.read(number, case => copy case.filing.case_type)
      else panic("a case that's waiting is there")
    if not in_hand.has(case_type) {
      in_hand[case_type] = state.dealers.get(case_type) else Dealer()
    }

    deal_case(edit state, edit in_hand[case_type], roster, number)
    if Clock.monotonic() - started > time_per_change { break }
  }

  spec dealt = state
  spec held = in_hand
  put_back(edit state, in_hand)

  var day = state.days.get(date) else panic("a day that's due is there")
  is_done = state.cases.count_by(it => it.waiting, date) == 0
  day.due = if is_done { none } else { day.due.map(due => due + 1ms) }
  state.days.put(date, day)
  proof turns_are_put_back(old state, dealt, held, state)
  proof proper_deals_keep_recusals(old state, state)
  proof refilings_stay_returned(old state, dealt, state)
}

// Inside `deal_some`, each of the next three takes a long search that doesn't always succeed.
proof fn turns_are_put_back(before: State, dealt: State, held: Map<Text, Dealer>, after: State) {
  require identical(after.cases, dealt.cases)
  require every case_type: Text {
    keeps_turns(before, dealt, case_type, held.get(case_type) else dealt.dealer_for(case_type))
  }

  require every case_type: Text {
    identical(after.dealers.row(case_type), held.get(case_type) else dealt.dealers.row(case_type))
  }

  claim no_turn_is_lost(before, after)
}

proof fn proper_deals_keep_recusals(before: State, after: State) {
  require are_dealt_properly(before, after)
  claim if recusal_record.agree_with_cases(before) { recusals_hold(before, after) }
}

proof fn refilings_stay_returned(before: State, dealt: State, after: State) {
  require identical(after.cases, dealt.cases)
  claim if refilings_return(before, dealt) { refilings_return(before, after) }
}

fn put_back(edit state: State, take in_hand: Map<Text, Dealer>) {
  claim every case_type: Text {
    identical(
      state.dealers.row(case_type),
      (old in_hand).get(case_type) else (old state).dealers.row(case_type),
    )
  }

  while in_hand.keys().last() is some(case_type) {
    // Each dealer is either still in hand, or back in its table.
    invariant every each: Text {
      identical(
        in_hand.get(each) else state.dealers.row(each),
        (old in_hand).get(each) else (old state).dealers.row(each),
      )
    }

    state.dealers.put(
      case_type,
      in_hand.swap_remove(case_type) else panic("that's one of its keys"),
    )
  }
}

fn deal_case(edit state: State, edit dealer: Dealer, roster: Map<Text, Judge>, number: Int) {
  proved require every id: Text { identical(roster.get(id), state.judges.row(id)) }
  proved require state.cases.row(number)?.outcome is none
  claim identical(state.judges, old state.judges)
  claim state.cases.differs_only_at(old state.cases, number)
  claim is_dealt_properly(old state, state, number)
  claim keeps_records(old state, state) and is_listed(state, number)
  claim (old state).cases.row(number) is some(case)
    and state.lists.differs_only_at(old state.lists, (case.day, number))
    and state.lists.row((case.day, number)) is some(entry)
    and names_conflicts(entry, old state, case.filing)
  claim state.cases.row(number)?.outcome is some(outcome)
    and is_paid_for(old dealer, dealer, outcome)
  claim if dispute_record.agree_with_cases(old state) { dispute_record.agree_with_cases(state) }
  claim if dispute_record.agree_with_cases(old state) {
    state.cases.row(number) is some(case) and (old state).returns_if_refiled(case)
  }

  var case = state.cases.get(number) else panic("a case that's waiting is there")
  caption = Caption(case.filing, state.formal_parties)
  bench = Bench(roster, case.filing.involved(), recusal_record.judges_for(state.recused, caption))

  // Without this step, the claim about refilings takes a long search.
  prove every id: Text { bench.eligible.has(id) == state.may_hear(id, case.filing) }

  outcome = decide(edit state, edit dealer, bench, number, case, caption)
  case.outcome = outcome
  if outcome.judge() is some(judge) { dispute_record.remember(edit state, number, case, judge) }
  entry = Entry {
    outcome,
    conflicted: bench.conflicted,
    ruling: case.rulings.last(),
    recused: case.recused(),
  }

  state.lists.insert((case.day, number), entry)
  state.cases.put(number, case)
}
