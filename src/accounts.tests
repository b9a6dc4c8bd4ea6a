import server/scenarios { anonymous, as_user }
import ./scenes { hire, logged_in, login_form, staff_form, with_server }

with scenarios

test "only the admin adds staff, and can't add another admin" {
  with_server(() => {
    (admin, registrar) = (logged_in("admin"), hire("reg", "registrar"))
    expect registrar.post("/staff", staff_form("tia", "typist")).status() == 403
    expect anonymous().post("/staff", staff_form("tia", "typist")).status() == 401
    expect admin.post("/staff", staff_form("tia", "admin")).status() == 400
    expect admin.post("/staff", staff_form("reg", "typist")).status() == 409
    expect admin.post("/staff", staff_form("tia", "typist")).text_at("role") == "typist"
    expect admin.get("/staff").int_at("staff.size") == 3
  })
}

test "someone who is dismissed is shut out at once" {
  with_server(() => {
    admin = logged_in("admin")
    id = admin.post("/staff", staff_form("tia", "typist")).text_at("id")
    typist = logged_in("tia")
    expect typist.get("/case-types").status() == 200
    expect admin.delete("/staff/{id}").status() == 204
    expect typist.get("/case-types").status() == 401
    expect anonymous().post("/login", login_form("tia", "tia password")).status() == 403
  })
}

test "a new password replaces the one that the admin knows" {
  with_server(() => {
    typist = hire("tia", "typist")
    changed =
      typist.post("/password", `{"old_password":"tia password","new_password":"only tia knows"}`)
    expect as_user("tia").with_login(changed).get("/case-types").status() == 200
    expect typist.get("/case-types").status() == 401
    expect anonymous().post("/login", login_form("tia", "tia password")).status() == 401
    expect anonymous().post("/login", login_form("tia", "only tia knows")).status() == 200
  })
}

test "logging out ends just that session" {
  with_server(() => {
    (first, second) = (hire("tia", "typist"), logged_in("tia"))
    expect first.post("/logout", "").status() == 204
    expect first.get("/case-types").status() == 401
    expect second.get("/case-types").status() == 200
  })
}
