// The routes by which a judge steps aside from their cases.
import error
import json { Json }
import server/http { Request }
import server/verbs { Verbs }
import ./access { Overseer }
import ./cases { Filing }
import ./paging { Page, PageQuery }
import ./state { database, Slug, State }

pub fn add_routes(edit router: http.Router<Text>) {
  router.read("GET /judges/:id/cases", list_cases)
}

// `disqualified` says that the judge wouldn't be eligible for the case now.
pub data LiveCaseView is Json { number: Int, filing: Filing, disqualified: Bool }

fn list_cases(_: Overseer, request: Request, id: Slug, query: PageQuery) -> Page<LiveCaseView> {
  database.read(request, state => live_cases_of(state, id, query))
}

pub fn live_cases_of(state: State, id: Text, query: PageQuery) -> Page<LiveCaseView> {
  judge = error.found(state.judges.get(id))
  theirs = state.cases.all_with_key(it => it.charged_to, id)
  paging.page(theirs.page(query.from, query.limit, (number, case) => {
    disqualified = not judge.is_eligible(case.filing.involved())
    LiveCaseView { number, filing: case.filing, disqualified }
  }))
}
