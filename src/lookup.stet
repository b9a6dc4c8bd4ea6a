// The route that finds cases by the name of a party or a lawyer.
import json { Json }
import server/http { Request }
import server/verbs { Verbs }
import ./access { Overseer }
import ./filings { CaseView }
import ./names { Name }
import ./paging { PageQuery }
import ./state { database, State }

pub fn add_routes(edit router: http.Router<Text>) { router.read("GET /cases", look_up) }

data NameQuery is http.Query { name: Name }

// One page of the cases that were found. `total` counts those on all of the pages.
pub data Found { items: List<CaseView>, next: Text?, total: Int }
pub Found is Json { writes_null = true }

fn look_up(_: Overseer, request: Request, sought: NameQuery, query: PageQuery) -> Found {
  database.read(request, state => cases_naming(state, sought.name, query))
}

pub fn cases_naming(state: State, name: Name, query: PageQuery) -> Found {
  numbers = numbers_naming(state, name)

  // A name may have several keys, and a cursor can't span those, so this pages the table itself.
  page = state.cases.all().page(query.from, query.limit, (number, case) => {
    if not numbers.has(number) { return none }
    filings.case_view(number, case)
  })

  Found { items: page.items, next: page.next, total: numbers.size }
}

fn numbers_naming(state: State, name: Name) -> Set<Int> {
  var numbers = Set<Int>()
  for key in names.keys([name]) {
    numbers.extend(state.cases.all_with_key(it => it.involving, key).keys())
  }

  numbers
}
