// The routes for the types of case that the court hears. Each has a deck of its own.
import error
import json { Json }
import server/http { Request, Response, SignedIn }
import server/verbs { Verbs }
import ./access { Registrar }
import ./labels { Slug, Title }
import ./state { database, CaseType, State }

const max_case_types = 200

pub fn add_routes(edit router: http.Router<Text>) {
  router.read("GET /case-types", list)
  router.write("PUT /case-types/:id", save)
}

pub data CaseTypeView is Json { id: Text, title: Text }
pub data CaseTypeList is Json { case_types: List<CaseTypeView> }

fn list(_: SignedIn<Text>, request: Request) -> CaseTypeList {
  database.read(request, state => all_types(state))
}

pub fn all_types(state: State) -> CaseTypeList {
  rows = state.case_types.all()
  CaseTypeList {
    case_types: rows.map(row => CaseTypeView { id: row.key(), title: row.value().title }),
  }
}

data CaseTypeForm is Json { title: Title }

fn save(registrar: Registrar, request: Request, id: Slug, form: CaseTypeForm) -> Response {
  database.write(request, registrar.caller, (state, _) => {
    state.case_types.put(id, CaseType { title: form.title })
    if state.case_types.size() > max_case_types { fail error.conflict(code: "too_many_case_types") }
    http.json_of(200, CaseTypeView { id, title: form.title })
  })
}
