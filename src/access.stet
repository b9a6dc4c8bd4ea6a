// Who may do what. A handler's first parameter is one of the types here, or `Staff` for the admin.
import error
import server/http { SignedIn }
import server/verbs { NoDatabase }
import ./cases { Case }
import ./state { State }

// The server library keeps each member's `rank`. The roles are separate jobs, so a higher rank
// doesn't include a lower one. It only lets the admin manage the others' accounts.
pub table Role | rank: Int {
  typist       | 1
  auditor      | 2
  registrar    | 3
  admin        | 4
}

pub fn role_with_rank(rank: Int) -> Role? { Role.all.first_where(role => role.rank == rank) }

fn permit(caller: SignedIn<Text>, roles: [Role]) {
  claim succeeds == roles.any(role => role.rank == caller.role)

  if not roles.any(role => role.rank == caller.role) { fail error.forbidden(code: "not_your_job") }
}

pub check Typist { pub caller: SignedIn<Text> }

pub Typist is verbs.Caller<Text> {
  checks = ["typist"]
  fn admit(take by: SignedIn<Text>, _given: (), edit _tx: NoDatabase) -> Typist {
    permit(by, [:typist])
    Typist { caller: by }
  }
}

pub check Registrar { pub caller: SignedIn<Text> }

pub Registrar is verbs.Caller<Text> {
  checks = ["registrar"]
  fn admit(take by: SignedIn<Text>, _given: (), edit _tx: NoDatabase) -> Registrar {
    permit(by, [:registrar])
    Registrar { caller: by }
  }
}

pub check Auditor {}

pub Auditor is verbs.Caller<Text> {
  checks = ["auditor"]
  fn admit(take by: SignedIn<Text>, _given: (), edit _tx: NoDatabase) -> Auditor {
    permit(by, [:auditor])
    Auditor {}
  }
}

// The registrar or an auditor, who may read the court's records.
pub check Overseer {}

pub Overseer is verbs.Caller<Text> {
  checks = ["registrar or auditor"]
  fn admit(take by: SignedIn<Text>, _given: (), edit _tx: NoDatabase) -> Overseer {
    permit(by, [:registrar, :auditor])
    Overseer {}
  }
}

pub fn is_overseer(caller: SignedIn<Text>) -> Bool {
  caller.role == Role.registrar.rank or caller.role == Role.auditor.rank
}

// A case that the caller may not see gets 404, as if it didn't exist.
pub fn case_to_read(state: State, caller: SignedIn<Text>, number: Int) -> Case {
  // Until it's been dealt, a filing is shown only to its typist.
  claim if succeeds and result.typist_id != caller.id { not result.is_sealed() }

  case = error.found(state.cases.get(number))
  may_see = case.typist_id == caller.id or (is_overseer(caller) and not case.is_sealed())
  if not may_see { fail error.not_found() }
  case
}

pub fn case_to_withdraw(state: State, caller: SignedIn<Text>, number: Int) -> Case {
  permit(caller, [:typist, :registrar])
  case_to_read(state, caller, number)
}
