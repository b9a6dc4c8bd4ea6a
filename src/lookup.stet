// The route that finds cases by the name of a party or a lawyer.
import json { Json }
import server/http { Request }
import server/verbs { Verbs }
import ./access { Overseer }
import ./cases { Filing }
import ./filings { CaseView }
import ./judges { Judge }
import ./names { Name }
import ./paging { PageQuery }
import ./state { database, State }

pub fn add_routes(edit router: http.Router<Text>) { router.read("GET /cases", look_up) }

data NameQuery is http.Query { name: Name }

// One page of the cases that were found. `total` counts those on all of the pages.
pub data Found { items: List<CaseView>, next: Text?, total: Int }
pub Found is Json { writes_null = true }

fn look_up(_: Overseer, request: Request, sought: NameQuery, query: PageQuery) -> Found {
  database.read(request, state => cases_naming(state, sought.name, query))
}

pub fn cases_naming(state: State, name: Name, query: PageQuery) -> Found {
  claim result.total == numbers_naming(state, name).size

  // It shows nothing that the registrar couldn't read by its number.
  claim every item in result.items {
    state.cases.row(item.number) is some(case)
      and not case.is_sealed()
      and has_name(case.filing, name)
      and item == filings.case_view(item.number, case)
  }

  numbers = numbers_naming(state, name)

  // A name may have several keys, and a cursor can't span those, so this pages the table itself.
  page = state.cases.all().page(query.from, query.limit, (number, case) => {
    if not numbers.has(number) { return none }
    filings.case_view(number, case)
  })

  Found { items: page.items, next: page.next, total: numbers.size }
}

fn numbers_naming(state: State, name: Name) -> Set<Int> {
  // A sealed filing isn't even counted, or `total` would tell who has been to court today.
  claim every number: Int {
    result.has(number)
      == (state.cases.row(number) is some(case)
        and not case.is_sealed()
        and has_name(case.filing, name))
  }

  var numbers = Set<Int>()
  keys = names.keys([name])
  for at, key in keys {
    invariant every number: Int {
      numbers.has(number)
        == (state.cases.row(number) is some(case)
          and not case.is_sealed()
          and any done in keys[..at] { case.filing.involved().has(done) })
    }

    numbers.extend(state.cases.all_with_key(it => it.involving, key).keys())
  }

  numbers
}

spec fn has_name(filing: Filing, name: Name) -> Bool {
  any key in names.keys([name]) { filing.involved().has(key) }
}

// A filing has a name just if a judge who had that one conflict couldn't hear it.
pub proof fn matches_as_a_conflict_does(filing: Filing, name: Name) {
  claim has_name(filing, name) == not Judge("Any", :full, [name]).is_eligible(filing.involved())
}
