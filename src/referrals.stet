// The routes for cases that a closing referred to the registrar. They can send one to the next
// closing, and say which earlier case it follows, but can never name its judge.
import error
import json { Json }
import settings
import time { Date }
import server/http { Request, Response }
import server/verbs { Verbs }
import ./access { Overseer, Registrar }
import ./cases { Filing, Referral, Ruling }
import ./next_closing
import ./paging { Page, PageQuery }
import ./schedule { Schedule }
import ./stamp { Stamp }
import ./state { database, State }

pub fn add_routes(edit router: http.Router<Text>) {
  router.read("GET /referrals", list)
  router.write("POST /referrals/:number/ruling", rule_on)
}

pub data ReferralView is Json { number: Int, day: Date, referral: Referral, filing: Filing }

fn list(_: Overseer, request: Request, query: PageQuery) -> Page<ReferralView> {
  database.read(request, state => open_referrals(state, query))
}

pub fn open_referrals(state: State, query: PageQuery) -> Page<ReferralView> {
  referred = state.cases.all_by(it => it.referred)
  paging.page(referred.page(query.from, query.limit, (number, case) => {
    referral = case.open_referral() else panic("the index only has open referrals")
    ReferralView { number, day: case.day, referral, filing: case.filing }
  }))
}

// `follows` has to be sent even if it's null, since a draw can't be undone.
data RulingForm is Json { follows: Int?? }
data Resubmitted is Json { number: Int, day: Date }

fn rule_on(registrar: Registrar, request: Request, number: Int, form: RulingForm) -> Response {
  follows = error.check_field("follows", form.follows, "is needed, and is null for the draw")
  database.write(request, registrar.caller, (state, tx) => {
    var case = access.case_to_read(state, registrar.caller, number)
    referral = case.open_referral() else fail error.conflict(code: "not_referred")
    if not referral.allows(follows) {
      fail error.bad_request(
        "follows has to be one of the referral's earlier_cases",
        code: "not_a_choice",
      )
    }

    case.rulings.push(Ruling { referral, follows, made: Stamp(tx) })
    case.day = next_closing.book(edit state, settings.Given<Schedule>.get(), tx.now)
    case.outcome = none
    state.cases.put(number, case)
    http.json_of(200, Resubmitted { number, day: case.day })
  })
}
