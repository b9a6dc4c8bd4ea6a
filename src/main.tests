// Tests of the whole server: failures, who can learn what, and searches for a request that breaks
// a rule.
import error
import tasks
import server/access_test { Customer }
import server/http { Request, Response, SignedIn }
import server/request_search
import server/scenarios { Reply, anonymous, checkpoint, move_clock, wait }
import server/two_worlds
import server/verbs { Verbs }
import ./dealer
import ./scenes {
  Court, filing_form, hire, logged_in, open_court, pass_a_day, recusal_form, with_server,
}

with scenarios

fn file_once(court: Court, i: Int) -> Reply {
  court.typist.with_header("idempotency-key", "key-{i}").post("/cases", filing_form("Ann v {i}"))
}

test "whatever fails, an acknowledged filing is kept and a retry doesn't enter it twice" {
  set_time_limit(120s)
  with_server(() => {
    court = open_court([])
    replies = simulate(() => tasks.map_index(2, i => file_once(court, i)))
    for i, reply in replies {
      retried = file_once(court, i)
      expect retried.status() == 201
      if reply.end is :status(201) { expect retried.body == reply.body }
    }

    expect court.typist.get("/cases/2").status() == 200
    expect court.typist.get("/cases/3").status() == 404
  })
}

test "whatever fails during a closing, each case is dealt once and takes one card" {
  set_time_limit(240s)
  with_server(() => {
    court = open_court(["a", "b"])
    for i in 1..=22 { _ = court.file("Ann v {i}") }

    simulate(() => {
      move_clock(9h)
      wait(3s)
    })

    wait(2m)

    // A change of the roster finishes the open deck.
    court.set_judge("c", "full")
    _ = court.file("Bo v Cy")
    pass_a_day()

    expect court.registrar.get("/lists/2027-03-01").int_at("items.size") == 22
    var dealt = List<Int>()
    for number in 1..court.auditor.get("/decks/civil").int_at("open.number") {
      replayed = court.auditor.get("/decks/civil/{number}")
      expect replayed.json_at("matches") == "true"
      for at in 0..replayed.int_at("draws.size") { dealt.push(replayed.int_at("draws.{at}.case")) }
    }

    expect dealt == List.filled_by(22, at => at + 1)
  })
}

test "the registrar and the auditors can't tell that a case has been filed" {
  set_time_limit(120s)
  two_worlds.run(with_server, worlds => {
    court = open_court(["a", "b"])
    worlds.also_get(["/cases/1", "/cases?name=Ann", "/lists/2027-03-01", "/decks/civil"])
    _ = worlds.secretly(
      owner: court.typist,
      outsiders: [court.registrar, court.auditor, anonymous()],
      () => court.typist.post("/cases", filing_form("Ann v Acme")),
    )

    for outsider in [court.registrar, court.auditor, anonymous()] {
      _ = outsider.post("/judges/a/recusals", recusal_form([1]))
    }
  })
}

// A case's number does tell other typists how many have been filed.
test "another typist can't tell what has been filed" {
  set_time_limit(120s)
  two_worlds.run(with_server, worlds => {
    (court, other) = (open_court(["a", "b"]), hire("tom", "typist"))
    worlds.also_get(["/cases/1"])
    _ = worlds.secretly_either(
      owner: court.typist,
      outsiders: [other],
      () => court.typist.post("/cases", filing_form("Ann v Acme")),
      () => court.typist.post("/cases", filing_form("State v Bo", "criminal")),
    )
  })
}

// The real server, with two more routes, by which a cheat can stack the civil deck and look at it.
fn serve_with_cheat() {
  hours = settings.give(schedule.from_settings())
  with saved_state.Store = database.open(), settings.Given = hours {
    members.add_admin_from_env("ADMIN_NAME", "ADMIN_PASSWORD", database, role: Role.admin.rank)
    http.serve(
      "127.0.0.1",
      scenarios.port,
      http.Config { staff_role: Role.admin.rank },
      sign_in,
      http.coded_errors,
      add_routes_with_cheat,
      store: database.upkeep(),
    )
  }
}

fn add_routes_with_cheat(edit router: http.Router<Text>) {
  add_routes(edit router)
  router.write("POST /stack/:judge", stack_deck)
  router.read("GET /undealt", show_undealt)
}

fn permit_cheat(request: Request) {
  if request.header("x-cheat") is none { fail error.forbidden() }
}

fn stack_deck(caller: SignedIn<Text>, request: Request, judge: Str) -> Response {
  permit_cheat(request)
  database.write(request, caller, (state, _) => {
    state.edit_dealer("civil", it => dealer.stack(edit it, judge))
    http.empty(204)
  })
}

fn show_undealt(_: SignedIn<Text>, request: Request) -> Response {
  permit_cheat(request)
  http.text(200, dealer.peek(error.found(database.state().dealers.get("civil"))))
}

fn main_with_cheat() -> u8 {
  serve_with_cheat() catch _ { return 1 }
  0
}

fn with_cheat(scene: fn()) {
  scenarios.run(
    main_with_cheat,
    settings: ["ADMIN_NAME=admin", "ADMIN_PASSWORD=admin password"],
    scene,
  )
}

test "nobody can tell which cards come next, by any route" {
  set_time_limit(5m)
  two_worlds.run(with_cheat, worlds => {
    court = open_court(["a", "b"])
    (admin, cheat) = (logged_in("admin"), hire("cheat", "typist").with_header("x-cheat", "yes"))
    first = court.file("Ann v Acme")
    pass_a_day()

    // This leaves a finished deck and an open one, and cases that are live, referred and waiting.
    court.set_judge("c", "half", ["Acme"])
    (live, referred) = (court.file("Bo v Acme"), court.file_related("Cy v Di", first))
    pass_a_day()
    _ = court.file("Ed v Flo")

    worlds.also_get([
      "/decks/civil", "/decks/civil/1", "/decks/civil/2", "/lists/2027-03-02", "/cases?name=Acme",
    ])
    _ = worlds.secretly_either(
      owner: cheat,
      outsiders: [court.registrar, court.auditor, court.typist, admin, anonymous()],
      () => cheat.post("/stack/a", ""),
      () => cheat.post("/stack/c", ""),
    )

    // The writes that the test makes up may all be refused.
    court.withdraw(live)
    expect court.recuse(court.judge_of(first), [first]).status() == 200
    court.set_judge("a", "full", ["Flo"])
    expect court.rule_on(referred, none).status() == 200
    expect court.file("Flo v Gus") == 5
  })
}

test "a deck's seed is in no reply until the deck is finished, and is never logged" {
  with_server(() => {
    since = checkpoint()
    court = open_court(["a", "b"])
    _ = court.file("Secret Party v Bo")
    pass_a_day()

    var seen = ""
    for client in [court.registrar, court.auditor, court.typist, logged_in("admin")] {
      for path in [
        "cases/1", "lists", "lists/2027-03-01", "decks/civil", "decks/civil/1", "judges",
      ] {
        seen.add(client.get("/{path}").body)
      }
    }

    for i in 0..16 { _ = court.file("Ann v {i}") }

    pass_a_day()
    seed = court.auditor.get("/decks/civil/1").text_at("seed")
    expect not seen.contains(seed) and not since.was_logged(seed)
    expect seen.contains("Secret Party") and not since.was_logged("Secret Party")
  })
}

// The access test and the search each make several customers, which here all work at one court.
fn set_up_staff(name: Str) -> Customer {
  court = Court {
    registrar: hire("{name}-reg", "registrar"),
    typist: hire("{name}-typist", "typist"),
    auditor: hire("{name}-aud", "auditor"),
  }

  _ = court.registrar.put("/case-types/civil", `{"title":"Civil"}`)
  for id in ["a", "b"] { court.set_judge(id, "quarter", ["Acme"]) }

  (first, referred) = (court.file("{name} v Bo"), court.file("{name} v Acme"))
  for i in 0..3 { _ = court.file("{name} v {i}") }

  _ = court.file_related("{name} & Cy v Di", first)
  _ = court.file("{name} v Acme & Ed")
  pass_a_day()
  court.withdraw(first)
  _ = court.rule_on(referred, none)
  _ = court.recuse(court.judge_of(referred + 1), [referred + 1])
  _ = court.file("{name} v Bo")

  Customer {
    people: [court.registrar, court.typist, court.auditor],
    staff: [logged_in("admin")],
    staff_only: ["/staff/*"],
    refused: [
      (court.typist, "/* except /cases/* /case-types /login /logout /password /healthz"),
      (court.typist, "GET /cases"),
      (court.auditor, "PUT POST /* except /login /logout /password"),
      (court.registrar, "/decks/*"),
      (court.registrar, "POST /cases"),
    ],
  }
}

test "each role is refused the routes that aren't its job" {
  set_time_limit(5m)
  access_test.run(with_server, set_up_staff, [:shared("/*")])
}

// This fails if a request breaks a rule in state_rules.stet, causes a panic or gets a 500.
test "no sequence of requests breaks a rule" (seed: request_search.Seed) {
  set_time_limit(5m)
  request_search.run(with_server, seed, set_up_staff)
}
