// The routes for the roster of judges, and the list of formal parties. An edit of either could be
// used to steer cases, so each one is kept for the auditors.
import error
import json { Json }
import server/http { Request, Response }
import server/verbs { Verbs }
import ./access { Overseer, Registrar }
import ./formal_parties { FormalParties }
import ./judges { Duty, Judge }
import ./labels { Slug }
import ./names { Name }
import ./paging { Page, PageQuery }
import ./stamp { Stamp }
import ./state { database, State }

const max_judges = 300

pub fn add_routes(edit router: http.Router<Text>) {
  router.read("GET /judges", list)
  router.write("PUT /judges/:id", save)
  router.read("GET /formal-parties", list_formal)
  router.write("PUT /formal-parties", save_formal)
  router.read("GET /roster-edits", list_edits)
}

pub data JudgeView is Json { id: Text, name: Text, duty: Duty, conflicts: List<Text> }

fn judge_view(id: Str, judge: Judge) -> JudgeView {
  JudgeView { id, name: judge.name, duty: judge.duty, conflicts: judge.conflicts.keys() }
}

fn list(_: Overseer, request: Request, query: PageQuery) -> Page<JudgeView> {
  database.read(request, state => all_judges(state, query))
}

pub fn all_judges(state: State, query: PageQuery) -> Page<JudgeView> {
  paging.page(
    state.judges.all().page(query.from, query.limit, (id, judge) => judge_view(id, judge))
  )
}

type Names = List<Name> where it.size <= 500, "must have at most 500 names"

// `conflicts` has no default, so that an edit of the duty can't clear them by accident.
data JudgeForm is Json { name: Name, duty: Duty, conflicts: Names }

fn save(registrar: Registrar, request: Request, id: Slug, form: JudgeForm) -> Response {
  judge = Judge(form.name, form.duty, form.conflicts)
  database.write(request, registrar.caller, (state, tx) => {
    if state.judges.get(id) != some(judge) {
      state.judges.put(id, judge)
      state.record_edit(:judge(id, judge), Stamp(tx))
    }

    if state.judges.size() > max_judges { fail error.conflict(code: "too_many_judges") }
    http.json_of(200, judge_view(id, judge))
  })
}

pub data FormalView is Json { names: List<Text> }

fn list_formal(_: Overseer, request: Request) -> FormalView {
  database.read(request, state => formal_view(state))
}

pub fn formal_view(state: State) -> FormalView {
  FormalView { names: state.formal_parties.names.keys() }
}

data FormalForm is Json { names: Names }

fn save_formal(registrar: Registrar, request: Request, form: FormalForm) -> Response {
  formal = FormalParties(form.names)
  database.write(request, registrar.caller, (state, tx) => {
    if state.formal_parties.names != formal.names {
      state.formal_parties = Frozen.of(formal)
      state.record_edit(:formal_parties(formal.names), Stamp(tx))
    }

    http.json_of(200, formal_view(state))
  })
}

// It has either `judge` or `formal_parties`.
pub data EditView is Json {
  made: Stamp,
  judge: JudgeView? = none,
  formal_parties: List<Text>? = none,
}

fn list_edits(_: Overseer, request: Request, query: PageQuery) -> Page<EditView> {
  database.read(request, state => all_edits(state, query))
}

pub fn all_edits(state: State, query: PageQuery) -> Page<EditView> {
  paging.page(state.roster_edits.all().page(query.from, query.limit, (_, row) => {
    match row.edited {
      :judge(id, judge) => EditView { made: row.made, judge: judge_view(id, judge) }
      :formal_parties(listed) => EditView { made: row.made, formal_parties: listed.keys() }
    }
  }))
}
