import server/scenarios { anonymous, kill, start }
import ./scenes { hire, logged_in, with_server }

with scenarios

test "the registrar saves a case type, which survives a crash" {
  with_server(() => {
    registrar = hire("reg", "registrar")
    expect registrar.put("/case-types/civil", `{"title":"Civil"}`).status() == 200
    expect registrar.put("/case-types/No_Slug", `{"title":"Civil"}`).status() == 404
    expect logged_in("admin").put("/case-types/civil", `{"title":"Mine"}`).status() == 403
    expect anonymous().put("/case-types/civil", `{"title":"Mine"}`).status() == 401

    kill()
    start([])
    expect registrar.get("/case-types").body == `{"case_types":[{"id":"civil","title":"Civil"}]}`
  })
}
