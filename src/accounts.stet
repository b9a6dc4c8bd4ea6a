// The routes for the staff's accounts. Nobody can sign themselves up, and the admin, who adds them,
// has no part in the court's work.
import error
import json { Json }
import server/account { Password }
import server/http { Anyone, Created, NoLimit, Reply, Request, Response, SignedIn, Staff }
import server/members { Member }
import server/verbs { Verbs }
import ./access { Role }
import ./state { database }

pub fn add_routes(edit router: http.Router<Text>) {
  router.write("POST /logout", log_out)
  router.read("GET /staff", list_staff)
  router.write("DELETE /staff/:id", dismiss)

  // These hash a password, so they get a longer time limit.
  router.with(members.slow, group => {
    group.write("POST /login", log_in)
    group.write("POST /password", change_password)
    group.write("POST /staff", add_staff)
  })
}

data StaffView is Json { id: Text, name: Text, role: Role, is_dismissed: Bool }

fn staff_view(member: Member) -> StaffView {
  role = access.role_with_rank(member.role) else panic("every member is added with a role")
  StaffView { id: member.id, name: member.name, role, is_dismissed: member.disabled }
}

// server/members limits how often this is called.
fn log_in(_: Anyone<NoLimit>, request: Request, form: LoginForm) -> Response {
  login = members.Login(form.name, form.password)
  members.log_in(request, login, database, (_, member) => http.json_of(200, staff_view(member)))
}

data LoginForm is Json { name: Text, password: Password }

fn log_out(caller: SignedIn<Text>, request: Request) -> Response {
  members.log_out(request, caller, database)
}

data PasswordForm is Json { old_password: Password, new_password: Password }

// Ends all of the caller's sessions, and replies with a new token.
fn change_password(caller: SignedIn<Text>, request: Request, form: PasswordForm) -> Response {
  members.new_password(
    request,
    caller,
    form.old_password,
    form.new_password,
    database,
    (_, member) => { http.json_of(200, staff_view(member)) },
  )
}

data StaffList is Json { staff: List<StaffView> }

fn list_staff(_: Staff<Text>) -> StaffList {
  StaffList { staff: database.members().list().items.map(member => staff_view(member)) }
}

data NewStaff is Json { name: Text, password: Text, role: Role }

fn add_staff(admin: Staff<Text>, request: Request, new: NewStaff) -> Response {
  // One admin can't dismiss another, so they come only from the server's settings.
  if new.role is :admin {
    fail error.bad_request("an admin can't be added here", code: "bad_role")
  }

  password = members.hash_password(new.password, database)
  database.write(request, admin, (_, tx) => {
    member = members.add_account(edit tx, new.name, password, database)
    members.set_role(edit tx, member.id, new.role.rank, members.as_staff(admin), database)
    Created(StaffView { id: member.id, name: member.name, role: new.role, is_dismissed: false })
      .respond()
  })
}

// The account is kept, so that the court's records still say who did what.
fn dismiss(admin: Staff<Text>, request: Request, id: Str) -> Response {
  database.write(request, admin, (_, tx) => {
    members.disable(edit tx, id, members.as_staff(admin), database)
    http.empty(204)
  })
}
