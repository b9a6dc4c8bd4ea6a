// The routes for the roster of judges. An edit could be used to steer cases, so each one is kept
// for the auditors.
import error
import json { Json }
import server/http { Request, Response }
import server/verbs { Verbs }
import ./access { Overseer, Registrar }
import ./judges { Duty, Judge }
import ./names { Name }
import ./paging { Page, PageQuery }
import ./stamp { Stamp }
import ./state { database, RosterEdit, Slug, State }

const max_judges = 300

pub fn add_routes(edit router: http.Router<Text>) {
  router.read("GET /judges", list)
  router.write("PUT /judges/:id", save)
  router.read("GET /roster-edits", list_edits)
}

pub data JudgeView is Json { id: Text, name: Text, duty: Duty, conflicts: List<Text> }

fn judge_view(id: Str, judge: Judge) -> JudgeView {
  JudgeView { id, name: judge.name, duty: judge.duty, conflicts: judge.conflicts.keys() }
}

fn list(_: Overseer, request: Request, query: PageQuery) -> Page<JudgeView> {
  database.read(request, state => all_judges(state, query))
}

pub fn all_judges(state: State, query: PageQuery) -> Page<JudgeView> {
  paging.page(
    state.judges.all().page(query.from, query.limit, (id, judge) => judge_view(id, judge))
  )
}

type Conflicts = List<Name> where it.size <= 500, "must have at most 500 names"

// `conflicts` has no default, so that an edit of the duty can't clear them by accident.
data JudgeForm is Json { name: Name, duty: Duty, conflicts: Conflicts }

fn save(registrar: Registrar, request: Request, id: Slug, form: JudgeForm) -> Response {
  judge = Judge(form.name, form.duty, form.conflicts)
  database.write(request, registrar.caller, (state, tx) => {
    if state.judges.get(id) != some(judge) {
      state.judges.put(id, judge)
      edit_made = RosterEdit { id, judge, made: Stamp(tx) }
      state.roster_edits.insert(state.roster_edits.size() + 1, edit_made)
    }

    if state.judges.size() > max_judges { fail error.conflict(code: "too_many_judges") }
    http.json_of(200, judge_view(id, judge))
  })
}

pub data EditView is Json { made: Stamp, judge: JudgeView }

fn list_edits(_: Overseer, request: Request, query: PageQuery) -> Page<EditView> {
  database.read(request, state => all_edits(state, query))
}

pub fn all_edits(state: State, query: PageQuery) -> Page<EditView> {
  paging.page(state.roster_edits.all().page(query.from, query.limit, (_, row) => {
    EditView { made: row.made, judge: judge_view(row.id, row.judge) }
  }))
}
