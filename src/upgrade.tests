// Starts the server on data that earlier builds saved, some under other rules for comparing names.
// They wrote these folders in January 2027, with judges a, b and c.
import codec
import gzip
import json
import sha256
import server/scenarios { power_loss, start, wait }
import ./main
import ./scenes { Court, logged_in, pass_a_day, staff_form }

with scenarios

// Judge a has a conflict with "Acme Limited". Cases 1 and 2 are "Tom Ray v Zed Corporation" and
// "Oak v Ann Lee & All Other Occupants".
const two_cases = embed "../test/old-data/two-cases/"
const first_list: Str = embed "../test/old-data/two-cases-list.json"

// Judge a has conflicts with "Vex Corporation", "Lu Wong" and "Vex Corp.". Cases 1 to 51 are "Bank
// v Firm N Limited", of which 1, 50 and 51 were dealt and withdrawn. Case 52, "Bank v Firm 51 Ltd",
// is waiting for the next closing.
const busy_day = embed "../test/old-data/busy-day/"

// Judge a has conflicts with "Wal-Mart" and "Søren Møller". Cases 1 and 2, "Ann Lee v AT&T" and "Bo
// Ray v Łukasz Wałęsa", were dealt and withdrawn.
const marks_and_accents = embed "../test/old-data/marks-and-accents/"

// Cases 1 and 2 are "Bank v Ann Lee & MERS" and "Bank v Bo Ray & MERS", and 2 followed 1.
const formal_party = embed "../test/old-data/formal-party/"
const formal_party_list: Str = embed "../test/old-data/formal-party-list.json"
const formal_party_edits: Str = embed "../test/old-data/formal-party-edits.json"

// Judges b and c are on leave, and cases 1 to 1,000 are "State v Firm N", all dealt to a. The hash
// is of that build's reply with the day's whole list.
const one_judge = embed "../test/old-data/one-judge/"
const one_judge_list_hash: Str = "b4f0c53e0aefd7ae7e2be104963b892a72d9842f2915634c8a0e52c1c57b2008"

// Case 1, "Ann v Zed Company", was dealt to c.
const one_case = embed "../test/old-data/one-case/"

// Judge a has a conflict with "Acme™". Cases 1 to 3, "Al v O'Neil, J. R.", "Bo v Zed™" and "Cy v
// ™", were drawn from deck 1, which is still open.
const initials_and_signs = embed "../test/old-data/initials-and-signs/"
const initials_and_signs_list: Str = embed "../test/old-data/initials-and-signs-list.json"
const open_commitment: Str = "27559c31aaf5ed4e30aa5d789f3b300b511482a109bef8f19d3ca018ec8399a7"

// Judges b and c are on leave, and b has conflicts with "T. J. O'Brien" and "™". The formal parties
// are "MERS℠", "Macy's, L. L. C." and "℠". Judge a was recused from cases 1 to 3, "Al v D'Arcy, J.
// R.", "Bo v Zed™" and "Cy v ™", and the first two were then withdrawn. Case 4 is "Bank v Di & MERS
// & Macy's".
const recused_and_listed = embed "../test/old-data/recused-and-listed/"

// Cases 1 to 4, "Ann v Bo", "Cy v Di" and two of "Ed v Flo", were dealt to a. That judge was
// recused from case 2, and the first two were withdrawn. Names were already compared by today's
// rules.
const saved_records = embed "../test/old-data/saved-records/"

// The server isn't started yet.
fn with_old_data(files: [(Str, [u8])], scene: fn()) {
  scenarios.run(
    main.main,
    autostart: false,
    settings: ["ADMIN_NAME=chief", "ADMIN_PASSWORD=chief password"],
    () => {
      for (name, contents) in files {
        match name.strip_suffix(".gz") {
          some(unzipped) => scenarios.write_file("data/{unzipped}", gzip.decompress(contents))
          none => scenarios.write_file("data/{name}", contents)
        }
      }

      scene()
    },
  )
}

// A test's password hashes don't match real ones, so the saved staff can't log in.
fn hire_new_staff() -> Court {
  for role in ["registrar", "typist", "auditor"] {
    expect logged_in("chief").post("/staff", staff_form("new-{role}", role)).status() == 201
  }

  Court {
    registrar: logged_in("new-registrar"),
    typist: logged_in("new-typist"),
    auditor: logged_in("new-auditor"),
  }
}

test "cases and conflicts that were saved earlier are compared by today's rules" {
  with_old_data(two_cases, () => {
    start([])
    court = hire_new_staff()
    expect court.registrar.post("/cases/1/withdraw", "").status() == 200
    _ = court.file("Tom Ray v Zed Corporation")
    _ = court.file("Oak v Bo Ray & All Other Occupants")
    _ = court.file("Oak v Ann Lee")
    _ = court.file("Cy Fox v Acme Ltd")
    _ = court.file("Oak v All Other Occupants")
    pass_a_day()
    expect [3, 4, 5, 6, 7].map(number => court.outcome_of(number))
      == ["refiled 1", "drawn", "related 2", "drawn", "drawn"]
    expect court.conflicted_in(6) == ["a"]
    expect court.registrar.get("/lists/2027-01-07").body == first_list
  })
}

test "names that were saved earlier match without their marks and accents" {
  with_old_data(marks_and_accents, () => {
    start([])
    court = hire_new_staff()
    expect court.look_up("ATT") == [1] and court.look_up("Lukasz Walesa") == [2]
    for caption in ["Ann Lee v ATT", "Bo Ray v Lukasz Walesa", "Walmart", "Soren Moller"] {
      _ = court.file(caption)
    }

    pass_a_day()
    expect court.outcome_of(3) == "refiled 1" and court.outcome_of(4) == "refiled 2"
    for number in [5, 6] { expect court.conflicted_in(number) == ["a"] }
  })
}

test "names that were saved earlier match whatever their initials' spaces and trademark signs" {
  with_old_data(initials_and_signs, () => {
    start([])
    court = hire_new_staff()
    expect court.auditor.get("/decks/civil").text_at("open.commitment") == open_commitment
    expect court.registrar.get("/lists/2027-01-07").body == initials_and_signs_list
    expect court.look_up("J.R. O'Neil") == [1] and court.look_up("TM") == []
    for number in 1..=2 {
      expect court.registrar.post("/cases/{number}/withdraw", "").status() == 200
    }

    for caption in ["Al v J.R. O'Neil", "Bo v Zed", "Di v Acme"] { _ = court.file(caption) }
    for n in 1..=30 { _ = court.file("Firm {n} v Owner {n}") }

    pass_a_day()
    expect court.outcome_of(4) == "refiled 1" and court.outcome_of(5) == "refiled 2"
    expect court.conflicted_in(6) == ["a"]
    replay = court.auditor.get("/decks/civil/1")
    expect replay.json_at("matches") == "true" and replay.text_at("commitment") == open_commitment
    expect court.recuse("a", [3]).status() == 200
  })
}

test "saved recusals, conflicts and formal parties go by today's rules for initials and signs" {
  with_old_data(recused_and_listed, () => {
    start([])
    court = hire_new_staff()
    expect court.auditor.get("/formal-parties").json_at("names")
      == `["MERS℠","Macy's, L. L. C.","℠"]`
    expect court.auditor.get("/judges").json_at("items.1.conflicts") == `["T. J. O'Brien","™"]`
    for caption in ["Al v JR D'Arcy", "Bo v Zed", "Ed v TJ O'Brien"] { _ = court.file(caption) }

    foreclosure = court.file("Bank v Flo & MERS & Macy's")
    pass_a_day()
    expect court.conflicted_in(3) == ["a", "b"] and court.conflicted_in(7) == ["b"]
    for number in [5, 6] { expect court.conflicted_in(number) == ["a"] }

    expect court.outcome_of(foreclosure) == "drawn"
  })
}

test "the records of disputes and recusals that an earlier build saved are still used" {
  with_old_data(saved_records, () => {
    start([])
    court = hire_new_staff()
    for caption in ["Ann v Bo", "Cy v Di & Gus", "Ed v Flo & Hal"] { _ = court.file(caption) }

    pass_a_day()
    expect [5, 6, 7].map(number => court.outcome_of(number)) == ["refiled 1", "drawn", "related 3"]
    expect court.conflicted_in(6) == ["a"]
    expect court.recuse("a", [3]).status() == 200
    expect court.cases_of("a") == [(4, true), (5, false), (7, true)]
  })
}

test "the formal parties apply to cases that were saved before there was a list" {
  with_old_data(formal_party, () => {
    start([])
    court = hire_new_staff()
    expect court.auditor.get("/formal-parties").body == `{"names":[]}`
    expect court.auditor.get("/roster-edits").body == formal_party_edits
    court.list_formal(["Mers, Inc."])
    expect court.registrar.post("/cases/1/withdraw", "").status() == 200
    for owner in ["Cy Fox", "Ann Lee"] { _ = court.file("Bank v {owner} & MERS") }

    pass_a_day()
    expect court.outcome_of(3) == "drawn" and court.outcome_of(4) == "refiled 1"
    expect court.registrar.get("/lists/2027-01-07").body == formal_party_list
    expect court.auditor.get("/roster-edits").json_at("items.3.formal_parties") == `["Mers, Inc."]`
  })
}

test "a case that was saved before there were lookups is found, with its judge" {
  with_old_data(one_case, () => {
    start([])
    court = hire_new_staff()
    expect court.look_up("Zed Co.") == [1]
    expect court.lookup_page("Zed Co.").text_at("items.0.judge") == "c"
  })
}

test "the roster, its record and finished decks read as they did" {
  with_old_data(busy_day, () => {
    start([])
    wait(1s)  // It reads every case before it listens.
    auditor = hire_new_staff().auditor
    conflicts = `["Vex Corporation","Lu Wong","Vex Corp."]`
    expect auditor.get("/judges").json_at("items.0.conflicts") == conflicts
    edits = auditor.get("/roster-edits")
    expect edits.int_at("items.size") == 3 and edits.json_at("items.0.judge.conflicts") == conflicts
    for number in 1..=2 {
      expect auditor.get("/decks/civil/{number}").json_at("matches") == "true"
    }
  })
}

test "a judge who retires is recused from 1,000 older cases at once, and the others share them" {
  set_time_limit(120s)
  with_old_data(one_judge, () => {
    start([])
    wait(1m)  // It reads every case before it listens.
    court = hire_new_staff()
    for id in ["b", "c"] { court.set_judge(id, "full") }

    court.set_judge("a", "retired")
    expect court.recuse("a", List.filled_by(1_000, at => at + 1)).status() == 200
    power_loss()
    start([])
    pass_a_day()

    list = json.parse(court.auditor.get("/lists/2027-03-01?limit=1000").body)
    expect list.at("items").items().map(it => it.at("outcome").at("kind").text())
      == List.filled(1_000, "drawn")
    (to_b, to_c) = (court.cases_of("b").size, court.cases_of("c").size)
    expect to_b + to_c == 1_000 and 480 <= to_b <= 520

    old_list = court.auditor.get("/lists/2027-01-07?limit=1000").body
    expect codec.hex(sha256.sha256(old_list)) == one_judge_list_hash
    for number in 1..court.auditor.get("/decks/civil").int_at("open.number") {
      expect court.auditor.get("/decks/civil/{number}").json_at("matches") == "true"
    }
  })
}

test "whatever fails at the first start, no earlier case is forgotten" {
  set_time_limit(240s)
  with_old_data(busy_day, () => {
    simulate(() => {
      start([])
      wait(3s)
    })

    wait(2m)

    // What follows can only use what's on the disk. This also adds the new admin, whom the server
    // goes on without if that write fails.
    power_loss()
    start([])
    court = hire_new_staff()
    for n in [1, 2, 50] { _ = court.file("Bank v Firm {n}") }

    pass_a_day()
    expect [52, 53, 54, 55].map(number => court.outcome_of(number))
      == ["refiled 51", "refiled 1", "related 2", "refiled 50"]
  })
}
