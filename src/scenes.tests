// Helpers for the tests that run the real server on a simulated network, disk and clock.
import json
import server/scenarios { Reply, TestClient, anonymous, as_user, move_clock, wait }
import ./main

pub fn with_server(scene: fn()) {
  scenarios.run(main.main, settings: ["ADMIN_NAME=admin", "ADMIN_PASSWORD=admin password"], scene)
}

pub fn login_form(name: Str, password: Str) -> Text {
  json.object().put("name", name).put("password", password).finish()
}

pub fn logged_in(name: Str) -> TestClient {
  as_user(name).with_login(anonymous().post("/login", login_form(name, "{name} password")))
}

pub fn staff_form(name: Str, role: Str) -> Text {
  json.object().put("name", name).put("password", "{name} password").put("role", role).finish()
}

// Adds a member of staff, and logs them in.
pub fn hire(name: Str, role: Str) -> TestClient {
  expect logged_in("admin").post("/staff", staff_form(name, role)).status() == 201
  logged_in(name)
}

pub fn judge_form(id: Str, duty: Str, conflicts: [Str] = []) -> Text {
  json.object().put("name", "Judge {id}").put("duty", duty).put("conflicts", conflicts).finish()
}

pub data Court { registrar: TestClient, typist: TestClient, auditor: TestClient }

// Sets up a court with two case types, civil and criminal, and these judges on full duty.
pub fn open_court(judges: [Str]) -> Court {
  registrar = hire("reg", "registrar")
  for id in ["civil", "criminal"] {
    expect registrar.put("/case-types/{id}", `{"title":"A title"}`).status() == 200
  }

  court = Court { registrar, typist: hire("tia", "typist"), auditor: hire("aud", "auditor") }
  for id in judges { court.set_judge(id, "full") }

  court
}

pub fn Court.set_judge(self, id: Str, duty: Str, conflicts: [Str] = []) {
  expect @registrar.put("/judges/{id}", judge_form(id, duty, conflicts)).status() == 200
}

pub fn names_form(names: [Str]) -> Text { json.object().put("names", names).finish() }

pub fn Court.list_formal(self, names: [Str]) {
  expect @registrar.put("/formal-parties", names_form(names)).status() == 200
}

// Turns a caption such as "Ann & Bo v Cy" into the body of a filing.
pub fn filing_form(
  caption: Str,
  case_type: Str = "civil",
  lawyers: [Str] = [],
  related_to: Int? = none,
) -> Text {
  (plaintiffs, defendants) = caption.cut_text(" v ")
  json.object()
    .put("case_type", case_type)
    .put("plaintiffs", plaintiffs.split_text(" & ").list())
    .put("defendants", if defendants is some(side) { side.split_text(" & ").list() } else { [] })
    .put("lawyers", lawyers)
    .put("related_to", related_to)
    .finish()
}

// Enters a case, and returns its number.
pub fn Court.file(self, caption: Str, case_type: Str = "civil", lawyers: [Str] = []) -> Int {
  @typist.post("/cases", filing_form(caption, case_type, lawyers)).int_at("number")
}

pub fn Court.file_related(self, caption: Str, earlier: Int) -> Int {
  @typist.post("/cases", filing_form(caption, related_to: earlier)).int_at("number")
}

pub fn Court.withdraw(self, number: Int) {
  expect @typist.post("/cases/{number}/withdraw", "").status() == 200
}

// Goes on to the same time tomorrow, and lets the closing that was missed run.
pub fn pass_a_day() {
  move_clock(24h)
  wait(10s)
}

// Returns the case's judge, or else its status.
pub fn Court.judge_of(self, number: Int) -> Text {
  case = @typist.get("/cases/{number}")
  if case.contains(`"judge":`) { case.text_at("judge") } else { case.text_at("status") }
}

// Returns the case's line on the list of the last closing that took it.
pub fn Court.line_of(self, number: Int) -> json.Doc {
  day = @auditor.get("/cases/{number}").text_at("day")
  list = json.parse(@auditor.get("/lists/{day}").body)
  line = list.at("items").items().first_where(it => it.at("number").int() == number)
    else panic("the case is on its day's list")
  json.parse(line.json())
}

// Returns what the last closing did with a case, such as "drawn", "refiled 1" or "referred [1,2]".
pub fn Court.outcome_of(self, number: Int) -> Text {
  line = @line_of(number)
  outcome = line.at("outcome")
  kind = outcome.at("kind").text()
  if outcome.at("earlier_case").opt_int() is some(earlier) { return "{kind} {earlier}" }
  if kind == "referred" { "{kind} {outcome.at("earlier_cases").json()}" } else { kind }
}

// Returns why the last closing referred a case.
pub fn Court.reason_for(self, number: Int) -> Text {
  @line_of(number).at("outcome").at("reason").text()
}

// Returns the judges who had a conflict with a case at its last closing.
pub fn Court.conflicted_in(self, number: Int) -> List<Text> {
  @line_of(number).at("conflicted").decode<List<Text>>()
}

pub fn Court.rule_on(self, number: Int, follows: Int?) -> Reply {
  @registrar.post("/referrals/{number}/ruling", json.object().put("follows", follows).finish())
}

// Returns the number of each of the judge's live cases, and whether they're disqualified from it.
pub fn Court.cases_of(self, judge: Str) -> List<(Int, Bool)> {
  page = json.parse(@auditor.get("/judges/{judge}/cases?limit=1000").body)
  page.at("items").items().map(it => (it.at("number").int(), it.at("disqualified").bool()))
}

// The registrar and an auditor have to get the same reply.
pub fn Court.lookup_page(self, name: Str, limit: Int = 200, from: Str = "") -> Reply {
  path = "/cases?name={name.percent_encode()}&limit={limit}&from={from}"
  page = @registrar.get(path)
  expect page.status() == 200 and @auditor.get(path).body == page.body
  page
}

// Returns the numbers on each of a lookup's pages, and checks that every `total` counts them all.
pub fn Court.lookup_pages(self, name: Str, limit: Int) -> List<List<Int>> {
  var pages = List<List<Int>>(), totals = Set<Int>(), from = ""
  loop {
    page = json.parse(@lookup_page(name, limit, from).body)
    pages.push(page.at("items").items().map(it => it.at("number").int()))
    totals.add(page.at("total").int())
    from = page.at("next").opt_text() else break
  }

  expect totals.keys() == [pages.sum(page => page.size)]
  pages
}

pub fn Court.look_up(self, name: Str, limit: Int = 200) -> List<Int> {
  @lookup_pages(name, limit).join([])
}

pub fn recusal_form(numbers: [Int], reason: Str = "Knows a witness") -> Text {
  json.object().put("cases", numbers).put("reason", reason).finish()
}

pub fn Court.recuse(self, judge: Str, numbers: [Int]) -> Reply {
  @registrar.post("/judges/{judge}/recusals", recusal_form(numbers))
}

// Has a case dealt to this judge, by putting the others on leave for a day. Returns its number.
pub fn Court.file_before(self, judge: Str, others: [Str], caption: Str) -> Int {
  for id in others { @set_judge(id, "on_leave") }

  number = @file(caption)
  pass_a_day()
  expect @judge_of(number) == judge
  for id in others { @set_judge(id, "full") }

  number
}

// Returns each judge's number of cards in the second civil deck, which shows the turns that they
// were owed. The judge's duty has to differ from the first deck's, so that the next case starts
// another. A deck is only shown once it's finished, so this then changes the roster again.
pub fn Court.second_deck_with(self, judge: Str, duty: Str) -> Text {
  @set_judge(judge, duty)
  _ = @file("Uma v Val")
  pass_a_day()
  @set_judge("newcomer", "full")
  _ = @file("Wes v Xia")
  pass_a_day()
  @auditor.get("/decks/civil/2").json_at("counts")
}

// Sets up judges a, b and c. Each has a conflict with the other two's lawyers, so a case that has
// "Counsel a" can only go to a.
pub fn open_court_with_counsel() -> Court {
  court = open_court([])
  court.set_judge("a", "full", ["Counsel b", "Counsel c"])
  court.set_judge("b", "full", ["Counsel a", "Counsel c"])
  court.set_judge("c", "full", ["Counsel a", "Counsel b"])
  court
}

// Enters a case that only this judge of `open_court_with_counsel` may hear.
pub fn Court.file_for(self, judge: Str, caption: Str) -> Int {
  @file(caption, lawyers: ["Counsel {judge}"])
}
