// The routes by which a judge steps aside from their cases. The registrar sends those to the next
// closing, and can never name their new judge.
import error
import json { Json }
import settings
import time { Date }
import server/http { Request, Response }
import server/verbs { Verbs }
import ./access { Overseer, Registrar }
import ./captions { Caption }
import ./cases { Filing }
import ./disputes
import ./paging { Page, PageQuery }
import ./recused
import ./schedule { Schedule }
import ./stamp { Stamp }
import ./state { database, Recusal, Slug, State }

pub fn add_routes(edit router: http.Router<Text>) {
  router.read("GET /judges/:id/cases", list_cases)
  router.write("POST /judges/:id/recusals", recuse)
  router.read("GET /recusals", list)
}

// `disqualified` says that the judge wouldn't be eligible for the case now.
pub data LiveCaseView is Json { number: Int, filing: Filing, disqualified: Bool }

fn list_cases(_: Overseer, request: Request, id: Slug, query: PageQuery) -> Page<LiveCaseView> {
  database.read(request, state => live_cases_of(state, id, query))
}

pub fn live_cases_of(state: State, id: Text, query: PageQuery) -> Page<LiveCaseView> {
  judge = error.found(state.judges.get(id))
  theirs = state.cases.all_with_key(it => it.charged_to, id)
  paging.page(theirs.page(query.from, query.limit, (number, case) => {
    disqualified = not judge.is_eligible(case.filing.involved())
      or recused.judges_for(state.recused, Caption(case.filing, state.formal_parties)).has(id)
    LiveCaseView { number, filing: case.filing, disqualified }
  }))
}

type Numbers = List<Int> where 1 <= it.size <= 1_000, "must have 1 to 1,000 numbers"
type Reason = Text where not it.is_blank() and it.size <= 500, "can't be blank, or over 500 bytes"

data RecusalForm is Json { cases: Numbers, reason: Reason }
data SentBack is Json { day: Date }

fn recuse(registrar: Registrar, request: Request, id: Slug, form: RecusalForm) -> Response {
  numbers = Set.of(form.cases).keys().sorted()
  database.write(request, registrar.caller, (state, tx) => {
    recusal = Recusal { judge: id, cases: numbers, reason: form.reason, made: Stamp(tx) }
    day = carry_out(edit state, recusal, settings.Given<Schedule>.get())
    http.json_of(200, SentBack { day })
  })
}

// The server stops a change that takes too long, and saves none of it. A handler can't catch that,
// so this is given every failure, and makes a recusal's into a 413.
pub fn errors(request: Request, failure: error.Error) -> Response {
  is_too_large = failure.status == 422
    and failure.server_kind() is :over_cpu
    and request.path.ends_with("/recusals")
  if not is_too_large { return http.coded_errors(request, failure) }

  http.coded_errors(request, error.new(413, "name fewer cases at a time", code: "too_large"))
}

// Returns the day of the closing that the cases go to.
pub fn carry_out(edit state: State, recusal: Recusal, hours: Schedule) -> Date {
  if not state.judges.has(recusal.judge) { fail error.not_found() }

  // The refusal is always the same, so it says nothing of a case that's sealed.
  are_theirs = recusal.cases.all(number => {
    state.cases.read(number, case => case.charged_to() == recusal.judge) == true
  })

  if not are_theirs { fail error.conflict(code: "not_their_case") }

  day = state.book_next_closing(hours, recusal.made.at)

  // A dealer can be large, so each is copied out of its table just once for the whole batch.
  var by_type = Map<Text, Int>()
  for number in recusal.cases { by_type.increment(send_back(edit state, number, day)) }
  for case_type, count in by_type {
    state.edit_dealer(case_type, it => it.refund(recusal.judge, count))
  }

  state.recusals.insert(state.recusals.size() + 1, recusal)
  day
}

// Takes a live case from its judge, and returns its type.
fn send_back(edit state: State, number: Int, day: Date) -> Text {
  var case = state.cases.get(number) else panic("the case is there")
  case.former_judges.push(case.assignment() else panic("the case has a judge"))
  case.outcome = none
  case.day = day
  case_type = copy case.filing.case_type
  disputes.forget(edit state, number)
  recused.record(edit state, case)
  state.cases.put(number, case)
  case_type
}

fn list(_: Overseer, request: Request, query: PageQuery) -> Page<Recusal> {
  database.read(request, state => all_recusals(state, query))
}

pub fn all_recusals(state: State, query: PageQuery) -> Page<Recusal> {
  paging.page(state.recusals.all().page(query.from, query.limit, (_, recusal) => recusal))
}
