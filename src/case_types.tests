import server/scenarios { anonymous, kill, start }
import ./scenes { hire, logged_in, with_server }

with scenarios

test "the registrar saves a case type, which survives a crash" {
  with_server(() => {
    registrar = hire("reg", "registrar")
    expect registrar.put("/case-types/civil", `{"title":"Civil"}`).status() == 200
    expect registrar.put("/case-types/No_Slug", `{"title":"Civil"}`).status() == 404
    expect logged_in("admin").put("/case-types/civil", `{"title":"Mine"}`).status() == 403
    expect anonymous().put("/case-types/civil", `{"title":"Mine"}`).status() == 401

    kill()
    start([])
    expect registrar.get("/case-types").body == `{"case_types":[{"id":"civil","title":"Civil"}]}`
  })
}

test "a court with 200 case types takes no more, but can still change a title" {
  set_time_limit(120s)
  with_server(() => {
    registrar = hire("reg", "registrar")
    expect registrar.put("/case-types/civil", `{"title":"Civil"}`).status() == 200
    for n in 2..=200 {
      expect registrar.put("/case-types/type-{n}", `{"title":"A title"}`).status() == 200
    }

    refusal = registrar.put("/case-types/extra", `{"title":"A title"}`)
    expect refusal.status() == 409 and refusal.contains("too_many_case_types")
    expect registrar.put("/case-types/civil", `{"title":"Civil suits"}`).status() == 200
  })
}
