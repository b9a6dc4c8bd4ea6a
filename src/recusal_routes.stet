// The routes by which a judge steps aside from their cases. The registrar sends those to the next
// closing, and can never name their new judge.
import error
import json { Json }
import settings
import time { Date }
import server/http { Request, Response }
import server/verbs { Verbs }
import ./access { Overseer, Registrar }
import ./captions { Caption }
import ./cases { Case, Filing }
import ./dispute_record
import ./labels { Slug }
import ./next_closing
import ./paging { Page, PageQuery }
import ./recusal_record
import ./schedule { Schedule }
import ./stamp { Stamp }
import ./state { database, Recusal, State, no_turn_is_lost }

pub fn add_routes(edit router: http.Router<Text>) {
  router.read("GET /judges/:id/cases", list_cases)
  router.write("POST /judges/:id/recusals", recuse)
  router.read("GET /recusals", list)
}

// `disqualified` says that the judge wouldn't be eligible for the case now.
pub data LiveCaseView is Json { number: Int, filing: Filing, disqualified: Bool }

fn list_cases(_: Overseer, request: Request, id: Slug, query: PageQuery) -> Page<LiveCaseView> {
  database.read(request, state => live_cases_of(state, id, query))
}

pub fn live_cases_of(state: State, id: Text, query: PageQuery) -> Page<LiveCaseView> {
  judge = error.found(state.judges.get(id))
  theirs = state.cases.all_with_key(it => it.charged_to, id)
  paging.page(theirs.page(query.from, query.limit, (number, case) => {
    disqualified = not judge.is_eligible(case.filing.involved())
      or recusal_record.judges_for(state.recused, Caption(case.filing, state.formal_parties))
        .has(id)
    LiveCaseView { number, filing: case.filing, disqualified }
  }))
}

type Numbers = List<Int> where 1 <= it.size <= 1_000, "must have 1 to 1,000 numbers"
type Reason = Text where not it.is_blank() and it.size <= 500, "can't be blank, or over 500 bytes"

data RecusalForm is Json { cases: Numbers, reason: Reason }
data SentBack is Json { day: Date }

fn recuse(registrar: Registrar, request: Request, id: Slug, form: RecusalForm) -> Response {
  numbers = Set.of(form.cases).keys().sorted()
  database.write(request, registrar.caller, (state, tx) => {
    recusal = Recusal { judge: id, cases: numbers, reason: form.reason, made: Stamp(tx) }
    day = accept(edit state, recusal, settings.Given<Schedule>.get())
    carry_out(edit state, recusal, day)
    http.json_of(200, SentBack { day })
  })
}

// The server stops a change that takes too long, and saves none of it. A handler can't catch that,
// so this is given every failure, and makes a recusal's into a 413.
pub fn errors(request: Request, failure: error.Error) -> Response {
  is_too_large = failure.status == 422
    and failure.server_kind() is :over_cpu
    and request.path.ends_with("/recusals")
  if not is_too_large { return http.coded_errors(request, failure) }

  http.coded_errors(request, error.new(413, "name fewer cases at a time", code: "too_large"))
}

// Refuses the recusal, or returns the day of the closing that its cases go to.
pub fn accept(edit state: State, recusal: Recusal, hours: Schedule) -> Date {
  if not state.judges.has(recusal.judge) { fail error.not_found() }

  // The refusal is always the same, so it says nothing of a case that's sealed.
  are_theirs = recusal.cases.all(number => {
    state.cases.read(number, case => case.charged_to() == recusal.judge) == true
  })

  if not are_theirs { fail error.conflict(code: "not_their_case") }

  next_closing.book(edit state, hours, recusal.made.at)
}

fn carry_out(edit state: State, recusal: Recusal, day: Date) {
  proved require every number in recusal.cases {
    state.cases.row(number)?.charged_to() == recusal.judge
  }

  // Each case that it names waits for that closing, and no other is touched.
  claim are_sent_back(old state, state, recusal.judge, recusal.cases, day)
  claim no_turn_is_lost(old state, state)

  by_type = send_all_back(edit state, recusal.judge, recusal.cases, day)
  refund(edit state, recusal.judge, by_type)
  state.recusals.insert(state.recusals.size() + 1, recusal)
}

spec fn are_sent_back(before: State, after: State, judge: Text, numbers: [Int], day: Date) -> Bool {
  every number: Int {
    if numbers.has(number) {
      is_sent_back(before, after, number, day) and before.cases.row(number)?.charged_to() == judge
    } else {
      identical(after.cases.row(number), before.cases.row(number))
    }
  }
}

spec fn is_sent_back(before: State, after: State, number: Int, day: Date) -> Bool {
  was = before.cases.row(number) else return false
  case = after.cases.row(number) else return false
  was.assignment() is some(lost)
    and identical(case.former_judges, was.former_judges + [lost])
    and identical(case, Case { ..was, day, outcome: none, former_judges: case.former_judges })
}

// Returns how many of the cases there are of each type.
fn send_all_back(edit state: State, judge: Text, numbers: [Int], day: Date) -> Map<Text, Int> {
  proved require every number in numbers { state.cases.row(number)?.charged_to() == judge }
  claim are_sent_back(old state, state, judge, numbers, day)
  claim are_counted(old state, state, judge, result)
  claim if dispute_record.agree_with_cases(old state) { dispute_record.agree_with_cases(state) }
  claim if recusal_record.agree_with_cases(old state) { recusal_record.agree_with_cases(state) }

  var by_type = Map<Text, Int>()
  for at, number in numbers {
    invariant are_sent_back(old state, state, judge, numbers[..at], day)

    // The counts so far are the turns that the judge is to get back.
    invariant are_counted(old state, state, judge, by_type)

    spec earlier = state
    case_type = send_back(edit state, number, day)
    prove earlier.cases.row(number)?.charged_to() == judge
    by_type.get_or_insert(case_type, 0) += 1
  }

  by_type
}

// Whether the judge has lost just this many live cases of each type, and nobody else has lost any.
spec fn are_counted(before: State, after: State, judge: Text, by_type: Map<Text, Int>) -> Bool {
  every case_type: Text {
    every each: Text {
      before.live_cases(case_type, each) - after.live_cases(case_type, each)
        == if each == judge { by_type.get(case_type) else 0 } else { 0 }
    }
  }
}

// Takes a live case from its judge, and returns its type.
fn send_back(edit state: State, number: Int, day: Date) -> Text {
  proved require state.cases.row(number)?.withdrawn is none
  claim state.cases.differs_only_at(old state.cases, number)
  claim is_sent_back(old state, state, number, day)
  claim every case_type: Text {
    every judge: Text {
      (old state).live_cases(case_type, judge) - state.live_cases(case_type, judge)
        == Int(case_type == result and (old state).cases.row(number)?.charged_to() == judge)
    }
  }

  claim if dispute_record.agree_with_cases(old state) { dispute_record.agree_with_cases(state) }
  claim if recusal_record.agree_with_cases(old state) { recusal_record.agree_with_cases(state) }

  var case = state.cases.get(number) else panic("the case is there")
  case.former_judges.push(case.assignment() else panic("the case has a judge"))
  case.outcome = none
  case.day = day
  case_type = copy case.filing.case_type
  dispute_record.forget(edit state, number)
  recusal_record.remember(edit state, case)
  state.cases.put(number, case)
  case_type
}

// A dealer can be large, so each is copied out of its table just once for the whole batch.
fn refund(edit state: State, judge: Text, by_type: Map<Text, Int>) {
  claim every case_type: Text {
    is_refunded(old state, state, case_type, judge, by_type.get(case_type) else 0)
  }

  for case_type, count in by_type {
    invariant every each: Text {
      is_refunded(
        old state,
        state,
        each,
        judge,
        if _rest.has(each) { 0 } else { by_type.get(each) else 0 },
      )
    }

    state.edit_dealer(case_type, it => it.refund(judge, count))
  }
}

spec fn is_refunded(before: State, after: State, case_type: Text, judge: Text, turns: Int) -> Bool {
  (earlier, dealer) = (before.dealer_for(case_type), after.dealer_for(case_type))
  dealer.decks_started() == earlier.decks_started() and every each: Text {
    dealer.turns_owed(each) - earlier.turns_owed(each) == if each == judge { turns } else { 0 }
  }
}

fn list(_: Overseer, request: Request, query: PageQuery) -> Page<Recusal> {
  database.read(request, state => all_recusals(state, query))
}

pub fn all_recusals(state: State, query: PageQuery) -> Page<Recusal> {
  paging.page(state.recusals.all().page(query.from, query.limit, (_, recusal) => recusal))
}
