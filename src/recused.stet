// Remembers which judges were recused from which parties' cases. They may never again hear those
// parties or that dispute, or a refiling could take the case back to them.
import ./captions { Caption }
import ./cases { Case }
import ./parties { Parties }
import ./state { Recused, RecusedKey, RecusedTable, State }

// Each judge who was recused from a case is in the row for its parties.
pub spec fn agree_with_cases(state: State) -> Bool {
  every number: Int {
    if state.cases.row(number) is some(case) { remembers(state.recused, case) }
  }
}

pub spec fn remembers(rows: RecusedTable, case: Case) -> Bool {
  every former in case.former_judges {
    Parties(case.filing) returns _
      and rows.row(key_for(Parties(case.filing))) is some(row)
      and row.judges.has(former.judge)
  }
}

pub proof fn new_court_agrees() { claim agree_with_cases(State {}) }

pub fn key_for(sides: Parties) -> RecusedKey { (sides.id, sides.spelling) }

// Call this when a case loses a judge, and again when it's withdrawn.
pub fn record(edit state: State, case: Case) {
  claim remembers(state.recused, case)
  claim every other: Case {
    if remembers((old state).recused, other) { remembers(state.recused, other) }
  }

  if case.former_judges.is_empty() { return }

  sides = Parties(case.filing)
  key = key_for(sides)
  var row = state.recused.get(key) else Recused { parties: sides }
  row.judges.extend(case.recused())
  if case.withdrawn is not none { row.from_withdrawn.extend(case.recused()) }
  state.recused.put(key, row)
}

// Whether the judge was recused from a case that step 1 or step 2 would find for this one.
pub spec fn is_barred(rows: RecusedTable, caption: Caption, judge: Text) -> Bool {
  any key: RecusedKey {
    rows.row(key) is some(row) and row.judges.has(judge) and bears_on(key, row, judge, caption)
  }
}

pub fn judges_for(rows: RecusedTable, caption: Caption) -> Set<Text> {
  claim every judge: Text { result.has(judge) == is_barred(rows, caption, judge) }

  worth_reading = candidates(rows, caption)
  var found = Set<Text>()
  for at, key in worth_reading {
    invariant every done in worth_reading[..at] {
      if rows.row(done) is some(row) {
        every judge in row.judges {
          if bears_on(done, row, judge, caption) { found.has(judge) }
        }
      }
    }

    _ = rows.read(key, row => {
      for judge in row.judges {
        if not found.has(judge) and bears_on(key, row, judge, caption) { found.add(judge) }
      }
    })
  }

  found
}

fn bears_on(key: RecusedKey, row: Recused, judge: Text, caption: Caption) -> Bool {
  key.0 == caption.id or caption.shares_a_dispute(row.parties, row.from_withdrawn.has(judge))
}

// Returns the keys of the rows that are worth reading, in the way that disputes.stet does.
fn candidates(rows: RecusedTable, caption: Caption) -> List<RecusedKey> {
  claim every key: RecusedKey {
    every judge: Text {
      if rows.row(key) is some(row) and bears_on(key, row, judge, caption) { result.has(key) }
    }
  }

  (one, other) = (caption.one_side.keys, caption.other_side.keys)
  var keys =
    rows_naming(rows, if appearances(rows, one) <= appearances(rows, other) { one } else { other })
  same = rows.all().under(caption.id).keys()
  prove every key: RecusedKey {
    if rows.row(key) is not none and key.0 == caption.id { same.has(key) }
  }

  keys.extend(same)
  keys.keys()
}

fn rows_naming(rows: RecusedTable, side: Set<Text>) -> Set<RecusedKey> {
  claim every party in side {
    every key: RecusedKey {
      if rows.row(key) is some(row) and row.parties.has(party) { result.has(key) }
    }
  }

  var keys = Set<RecusedKey>()
  for party in side {
    invariant every done in side {
      every key: RecusedKey {
        if not _rest.has(done) and rows.row(key) is some(row) and row.parties.has(done) {
          keys.has(key)
        }
      }
    }

    keys.extend(rows.all_with_key(it => it.party, party).keys())
  }

  keys
}

fn appearances(rows: RecusedTable, side: Set<Text>) -> Int {
  side.map(party => rows.count_by(it => it.party, party)).sum()
}
