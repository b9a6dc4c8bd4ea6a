// The routes for entering, reading and withdrawing a case.
import error
import json { Json }
import settings
import time { Date }
import server/http { Created, Reply, Request, Response, SignedIn }
import server/verbs { Verbs }
import ./access { Typist }
import ./cases { Case, Filing }
import ./dispute_record
import ./labels { Slug }
import ./names { Name }
import ./next_closing
import ./recusal_record
import ./schedule { Schedule }
import ./stamp { Stamp }
import ./state { database, State }

const max_daily_filings_per_typist = 5_000

pub fn add_routes(edit router: http.Router<Text>) {
  router.write("POST /cases", enter)
  router.read("GET /cases/:number", show)
  router.write("POST /cases/:number/withdraw", withdraw)
}

pub type Status = waiting | assigned | referred | withdrawn

pub data CaseView is Json {
  number: Int,
  status: Status,
  judge: Text?,
  day: Date,
  filing: Filing,
  entered: Stamp,
  withdrawn: Stamp?,
}

// This leaves out how the judge was chosen, which would tell a typist about the judges' conflicts.
pub fn case_view(number: Int, case: Case) -> CaseView {
  Case { filing, entered, day, withdrawn, .. } = case
  CaseView { number, status: status_of(case), judge: case.judge(), day, filing, entered, withdrawn }
}

fn status_of(case: Case) -> Status {
  if case.withdrawn is not none { return :withdrawn }
  if case.outcome is none { return :waiting }
  if case.judge() is none { :referred } else { :assigned }
}

type Names = List<Name> where it.size <= 200, "must have at most 200 names"
type SomeNames = Names where not it.is_empty(), "must have a name"

data FilingForm is Json {
  case_type: Slug,
  plaintiffs: SomeNames,
  defendants: Names = [],
  lawyers: Names = [],
  related_to: Int?,
}

fn enter(typist: Typist, request: Request, form: FilingForm) -> Response {
  FilingForm { case_type, plaintiffs, defendants, lawyers, related_to } = form
  filing = Filing { case_type, plaintiffs, defendants, lawyers, related_to }
  database.write(request, typist.caller, (state, tx) => {
    if not state.case_types.has(case_type) { fail error.bad_request(code: "unknown_case_type") }
    if related_to is some(earlier) and not state.cases.has(earlier) {
      fail error.bad_request(code: "unknown_related_case")
    }

    day = next_closing.book(edit state, settings.Given<Schedule>.get(), tx.now)
    if state.cases.count_by(it => it.entered_by, (tx.user_id, day))
        >= max_daily_filings_per_typist {
      fail error.conflict(code: "too_many_filings")
    }

    number = state.cases.size() + 1
    case = Case { filing, typist_id: tx.user_id, entered: Stamp(tx), day }
    state.cases.insert(number, case)
    Created(case_view(number, case)).respond()
  })
}

fn show(caller: SignedIn<Text>, request: Request, number: Int) -> CaseView {
  database.read(request, state => read_case(state, caller, number))
}

pub fn read_case(state: State, caller: SignedIn<Text>, number: Int) -> CaseView {
  case_view(number, access.case_to_read(state, caller, number))
}

fn withdraw(caller: SignedIn<Text>, request: Request, number: Int) -> Response {
  database.write(request, caller, (state, tx) => {
    http.json_of(200, withdraw_case(edit state, caller, number, Stamp(tx)))
  })
}

pub fn withdraw_case(
  edit state: State,
  caller: SignedIn<Text>,
  number: Int,
  signed: Stamp,
) -> CaseView {
  var case = access.case_to_withdraw(state, caller, number)
  if case.withdrawn is not none { fail error.conflict(code: "already_withdrawn") }

  case.withdrawn = signed
  state.cases.put(number, case)
  recusal_record.remember(edit state, case)
  if case.judge() is some(judge) {
    state.edit_dealer(case.filing.case_type, it => it.refund(judge))
    dispute_record.remember(edit state, number, case, judge)
  }

  case_view(number, case)
}
