// These tests run the real server on a simulated network, disk and clock.
import server/scenarios { TestClient, anonymous, as_user, kill, start }

with scenarios

fn with_server(scene: fn()) {
  scenarios.run(main, settings: ["ADMIN_NAME=admin", "ADMIN_PASSWORD=admin password"], scene)
}

fn log_in(name: Str) -> TestClient {
  as_user(name)
    .with_login(anonymous().post("/login", "name={name}&password={name}+password", :form))
}

test "a case type is saved, and survives a crash" {
  with_server(() => {
    admin = log_in("admin")
    expect admin.put("/case-types/civil", `{"title":"Civil"}`).status() == 200
    expect admin.put("/case-types/No_Slug", `{"title":"Civil"}`).status() == 404
    expect anonymous().put("/case-types/civil", `{"title":"Mine"}`).status() == 401

    kill()
    start([])
    expect admin.get("/case-types").body == `{"case_types":[{"id":"civil","title":"Civil"}]}`
  })
}
