// Helpers for the tests that run the real server on a simulated network, disk and clock.
import json
import server/scenarios { TestClient, anonymous, as_user }
import ./main

pub fn with_server(scene: fn()) {
  scenarios.run(main.main, settings: ["ADMIN_NAME=admin", "ADMIN_PASSWORD=admin password"], scene)
}

pub fn login_form(name: Str, password: Str) -> Text {
  json.object().put("name", name).put("password", password).finish()
}

pub fn logged_in(name: Str) -> TestClient {
  as_user(name).with_login(anonymous().post("/login", login_form(name, "{name} password")))
}

pub fn staff_form(name: Str, role: Str) -> Text {
  json.object().put("name", name).put("password", "{name} password").put("role", role).finish()
}

// Adds a member of staff, and logs them in.
pub fn hire(name: Str, role: Str) -> TestClient {
  expect logged_in("admin").post("/staff", staff_form(name, role)).status() == 201
  logged_in(name)
}

pub fn judge_form(id: Str, duty: Str, conflicts: [Str] = []) -> Text {
  json.object().put("name", "Judge {id}").put("duty", duty).put("conflicts", conflicts).finish()
}
