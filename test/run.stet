// Runs a day of the built server, on real sockets, files and clocks, with the largest roster entry,
// list of formal parties and filing that it takes. Then it looks up the largest cases, and recuses
// a judge from them.
import clock
import exec
import json { Json }
import settings
import time
import web

const busy_day = 1_000

// The day starts with this many copies of the largest filing, which all go to one judge.
const copies = 150

data Session is Json { token: Text }
data Entered is Json { number: Int, day: Text }
data Assigned is Json { judge: Text? }
data Found is Json { items: List<Entered>, next: Text?, total: Int }

// Starts the server, and waits until it says that it's ready.
fn start(closes_at: Moment) -> exec.Child {
  program = settings.program("PROGRAM") else panic("PROGRAM isn't set")
  options = exec.Start {
    output: :pipe,
    error: :inherit,
    overrides: exec.any_environment(),
    env: [
      exec.Variable { name: "ADMIN_NAME", value: "admin" },
      exec.Variable { name: "ADMIN_PASSWORD", value: "admin password" },
      exec.Variable { name: "CLOSING_TIME", value: time.format(closes_at)[11..19] },
    ],
  }

  :started(server) = exec.start(program, options) else panic("the server didn't start")
  if Exec.stream(server, :output)?.next() is none { panic("the server didn't start") }
  server
}

fn log_in(name: Str) -> web.Client {
  url = settings.url("URL") else panic("URL isn't set")
  var client = web.Client { site: web.site(url) }
  login = json.object().put("name", name).put("password", "{name} password").finish()
  client.auth = web.bearer_from_secret(client.post_json<Session>("/login", login).token, url)
  client
}

fn hire(role: Str) -> web.Client {
  form = json.object().put("name", role).put("password", "{role} password").put("role", role)
  _ = log_in("admin").post("/staff", :json(form.finish()))
  log_in(role)
}

fn long_names(prefix: Str, count: Size) -> List<Text> {
  List.filled_by(count, i => "{prefix} {i} ".pad_end(200, 'x'))
}

// These have the most bytes of keys, by their marks, spaced initials and signs for whole phrases.
fn slow_names(prefix: Str) -> List<Text> {
  List.filled_by(200, i => "{prefix}{i} ab-cd.ef {"ﷺ".repeat(13)}{" a b. c. d".repeat(14)}")
}

fn set_up_court(registrar: web.Client) {
  _ = registrar.request("/case-types/civil", web.Request {
    method: "PUT",
    body: :json(`{"title":"Civil"}`),
  })

  // The largest filing's plaintiffs are all listed.
  _ = registrar.request("/formal-parties", web.Request {
    method: "PUT",
    body: :json(json.object().put("names", long_names("p", 500)).finish()),
  })

  for i in 0..10 {
    judge = json.object()
      .put("name", "Judge")
      .put("duty", "full")
      .put("conflicts", long_names("firm{i}", 500))
    _ = registrar.request("/judges/j{i}", web.Request {
      method: "PUT",
      body: :json(judge.finish()),
    })
  }
}

fn enter(typist: web.Client, plaintiffs: [Text], defendants: [Text], lawyers: [Text]) -> Entered {
  filing = json.object()
    .put("case_type", "civil")
    .put("plaintiffs", plaintiffs)
    .put("defendants", defendants)
    .put("lawyers", lawyers)
  typist.post_json<Entered>("/cases", filing.finish())
}

fn enter_next(typist: web.Client, entered: Int) -> Entered {
  if entered == copies {
    return enter(typist, slow_names("p"), slow_names("d"), slow_names("l"))
  }

  if entered > copies { return enter(typist, ["State"], ["Firm {entered}"], []) }
  enter(typist, long_names("p", 200), long_names("d", 200), long_names("firm0", 200))
}

// Returns how many of a paged list's items pass the test.
fn count_items(
  registrar: web.Client,
  path: Url,
  passes: fn(json.Node) -> Bool fails json.Error,
) -> Int {
  var count = 0, from = ""
  loop {
    page = registrar.get_json<json.Tree>("{path}?limit=1000&from={from}")
    for item in page.root().at("items").items() { count += Int(passes(item)) }
    from = page.root().at("next").opt_text() else return count
  }
}

// Returns how many of the day's cases were drawn, once the list is out.
fn count_drawn(registrar: web.Client, day: Str) -> Int {
  for _ in 0..600 {
    if registrar.get_json<json.Tree>("/lists")
        .root()
        .at("items")
        .items()
        .any(it => it.at("date").text() == day) {
      return count_items(
        registrar,
        "/lists/{day}",
        it => it.at("outcome").at("kind").text() == "drawn",
      )
    }

    _ = clock.sleep_until(Clock.now() + 200ms)
  }

  panic("the list never came")
}

// Such large cases end a page before its limit.
fn look_up_largest(auditor: web.Client, largest: Int) {
  lawyer = long_names("firm0", 200)[199]
  var numbers = List<Int>(), from = ""
  loop {
    page = auditor.get_json<Found>("/cases?name={lawyer}&limit=1000&from={from}")
    if page.total != largest { panic("a lookup's total is wrong") }
    numbers += page.items.map(case => case.number)
    from = page.next else break
  }

  if numbers != List.filled_by(largest, at => at + 1) { panic("a lookup's pages are wrong") }
}

fn recuse(registrar: web.Client, judge: Str, numbers: [Int]) -> Int {
  form = json.object().put("cases", numbers).put("reason", "x".repeat(500)).finish()
  registrar.send("/judges/{judge}/recusals", web.Request { method: "POST", body: :json(form) })
      .status()
    else panic("a recusal got no reply")
}

// A batch that's too large may be refused whole, but a single case never is.
fn recuse_from_largest(registrar: web.Client, largest: Int) {
  judge = registrar.get_json<Assigned>("/cases/1").judge else panic("the first case has no judge")
  status = recuse(registrar, judge, List.filled_by(largest, at => at + 1))
  kept = count_items(registrar, "/judges/{judge}/cases", it => it.at("number").int() <= largest)
  if (status, kept) == (200, 0) { return }
  if (status, kept) != (413, largest) {
    panic("a large recusal was neither saved nor refused whole")
  }

  if recuse(registrar, judge, [1]) != 200 { panic("a single case was refused") }
  if count_items(registrar, "/judges/{judge}/cases", it => it.at("disqualified").bool())
      != largest - 1 {
    panic("the judge isn't disqualified from just the copies")
  }
}

fn main() {
  var server = start(Clock.now() + 12h)
  (registrar, typist, auditor) = (hire("registrar"), hire("typist"), hire("auditor"))
  set_up_court(registrar)
  _ = exec.stop(server, :kill, 0s)

  closes_at = Clock.now() + 10s
  server = start(closes_at)
  day = enter_next(typist, 0).day

  // A slow machine may reach closing before it has entered them all.
  var entered = 1
  while entered < busy_day and enter_next(typist, entered).day == day { entered += 1 }

  // The filings are really on the disk.
  _ = exec.stop(server, :kill, 0s)
  server = start(closes_at)
  largest = min(entered, copies)
  drawn = count_drawn(registrar, day)
  if drawn != entered - largest + 1 { panic("not every case but the copies was drawn") }
  if drawn > 80 and not auditor.get_json<json.Tree>("/decks/civil/1").root().at("matches").bool() {
    panic("the first deck doesn't replay")
  }

  look_up_largest(auditor, largest)
  recuse_from_largest(registrar, largest)
  if exec.stop(server, :term, 10s) is not :exited(0) { panic("the server didn't stop cleanly") }
}
