import server/scenarios
import ./scenes { hire, judge_form, with_server }

with scenarios

test "the registrar keeps the roster, and auditors see every edit" {
  with_server(() => {
    (registrar, auditor) = (hire("reg", "registrar"), hire("aud", "auditor"))
    expect registrar.put("/judges/a", judge_form("a", "full")).status() == 200
    for _ in 0..2 {
      expect registrar.put("/judges/a", judge_form("a", "half", ["Acme"])).status() == 200
    }

    expect auditor.get("/judges").json_at("items")
      == `[{"id":"a","name":"Judge a","duty":"half","conflicts":["Acme"]}]`
    first = auditor.get("/roster-edits?limit=1")
    expect first.text_at("items.0.judge.duty") == "full"
    expect first.text_at("items.0.made.by") == "reg"
    rest = auditor.get("/roster-edits?from={first.text_at("next")}")
    expect rest.int_at("items.size") == 1 and rest.text_at("items.0.judge.duty") == "half"
  })
}

test "a typist can't see the judges' conflicts, and an auditor can't edit them" {
  with_server(() => {
    typist = hire("tia", "typist")
    expect typist.get("/judges").status() == 403 and typist.get("/roster-edits").status() == 403
    expect hire("aud", "auditor").put("/judges/a", judge_form("a", "full")).status() == 403
  })
}

test "a judge's entry has to be whole" {
  with_server(() => {
    registrar = hire("reg", "registrar")
    expect registrar.put("/judges/a", `{"name":"A","duty":"full"}`).status() == 400
    expect registrar.put("/judges/a", judge_form("a", "double")).status() == 400
    expect registrar.put("/judges/a", judge_form("a", "full", ["?"])).status() == 400
  })
}
