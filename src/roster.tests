import tasks
import server/scenarios { power_loss, start }
import ./scenes { hire, judge_form, names_form, open_court, with_server }

with scenarios

test "the registrar keeps the roster, and auditors see every edit" {
  with_server(() => {
    (registrar, auditor) = (hire("reg", "registrar"), hire("aud", "auditor"))
    expect registrar.put("/judges/a", judge_form("a", "full")).status() == 200
    for _ in 0..2 {
      expect registrar.put("/judges/a", judge_form("a", "half", ["Acme"])).status() == 200
    }

    expect auditor.get("/judges").json_at("items")
      == `[{"id":"a","name":"Judge a","duty":"half","conflicts":["Acme"]}]`
    first = auditor.get("/roster-edits?limit=1")
    expect first.text_at("items.0.judge.duty") == "full"
    expect first.text_at("items.0.made.by") == "reg"
    rest = auditor.get("/roster-edits?from={first.text_at("next")}")
    expect rest.int_at("items.size") == 1 and rest.text_at("items.0.judge.duty") == "half"
  })
}

test "a typist can't see the judges' conflicts, and an auditor can't edit them" {
  with_server(() => {
    typist = hire("tia", "typist")
    expect typist.get("/judges").status() == 403 and typist.get("/roster-edits").status() == 403
    expect hire("aud", "auditor").put("/judges/a", judge_form("a", "full")).status() == 403
  })
}

test "a judge's entry has to be whole" {
  with_server(() => {
    registrar = hire("reg", "registrar")
    expect registrar.put("/judges/a", `{"name":"A","duty":"full"}`).status() == 400
    expect registrar.put("/judges/a", judge_form("a", "double")).status() == 400
    expect registrar.put("/judges/a", judge_form("a", "full", ["?"])).status() == 400
  })
}

test "the registrar keeps the formal parties, and auditors see each change" {
  with_server(() => {
    court = open_court(["a", "b", "c"])
    expect court.registrar.get("/formal-parties").body == `{"names":[]}`
    court.list_formal([])
    for _ in 0..2 { court.list_formal(["United States"]) }

    edits = court.auditor.get("/roster-edits")
    expect edits.int_at("items.size") == 4 and edits.text_at("items.3.made.by") == "reg"
    expect edits.json_at("items.3")
      == "\{\"made\":{edits.json_at("items.3.made")},\"formal_parties\":[\"United States\"]\}"
    expect not edits.json_at("items.2").contains("formal_parties")

    too_many: List<Text> = List.filled_by(501, at => "Agency {at}")
    for form in [names_form(too_many.map(it => it[..])), names_form(["..."]), "\{\}"] {
      expect court.registrar.put("/formal-parties", form).status() == 400
    }

    for client in [court.auditor, court.typist] {
      expect client.put("/formal-parties", names_form(["MERS"])).status() == 403
    }

    expect court.typist.get("/formal-parties").status() == 403

    power_loss()
    start([])
    expect court.auditor.get("/formal-parties").body == `{"names":["United States"]}`
    court.list_formal(too_many[..500].map(it => it[..]))
    expect court.auditor.get("/formal-parties").int_at("names.size") == 500
  })
}

test "a formal party is listed once, and another order isn't a change" {
  with_server(() => {
    court = open_court([])
    court.list_formal(["MERS", "Mers, Inc.", "United States"])
    saved = court.auditor.get("/formal-parties")
    expect saved.body == `{"names":["Mers, Inc.","United States"]}`
    court.list_formal(["United States", "Mers, Inc."])
    expect court.auditor.get("/formal-parties").body == saved.body
    expect court.auditor.get("/roster-edits").int_at("items.size") == 1
  })
}

test "of lists that are saved at the same time, each is recorded and the last one stands" {
  with_server(() => {
    court = open_court([])
    _ = simulate(only: [], () => tasks.map_index(2, at => court.list_formal(["Agency {at}"])))
    edits = court.auditor.get("/roster-edits")
    expect edits.int_at("items.size") == 2
    expect edits.json_at("items.1.formal_parties")
      == court.auditor.get("/formal-parties").json_at("names")
  })
}

test "a full roster takes no more judges, even if most have retired, but can still be edited" {
  set_time_limit(120s)
  with_server(() => {
    court = open_court(["a", "b", "c"])
    for n in 4..=300 { court.set_judge("j{n}", "retired") }

    refusal = court.registrar.put("/judges/extra", judge_form("extra", "full"))
    expect refusal.status() == 409 and refusal.contains("too_many_judges")
    expect court.auditor.get("/roster-edits?limit=1000").int_at("items.size") == 300
    expect court.registrar.put("/judges/a", judge_form("a", "half")).status() == 200
  })
}
