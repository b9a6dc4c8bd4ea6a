// Remembers which judges were recused from which parties' cases. They may never again hear those
// parties or that dispute, or a refiling could take the case back to them.
import ./captions { Caption }
import ./cases { Case }
import ./parties { Parties }
import ./party_search
import ./state { Recused, RecusedKey, RecusedTable, State }

// Each judge who was recused from a case is in the row for its parties.
pub spec fn agree_with_cases(state: State) -> Bool {
  every number: Int {
    if state.cases.row(number) is some(case) { remembers(state.recused, case) }
  }
}

pub spec fn remembers(rows: RecusedTable, case: Case) -> Bool {
  every former in case.former_judges {
    Parties(case.filing) returns _
      and rows.row(key_for(Parties(case.filing))) is some(row)
      and row.judges.has(former.judge)
  }
}

pub proof fn new_court_agrees() { claim agree_with_cases(State {}) }

pub fn key_for(sides: Parties) -> RecusedKey { (sides.id, sides.spelling) }

// Call this when a case loses a judge, and again when it's withdrawn.
pub fn remember(edit state: State, case: Case) {
  claim remembers(state.recused, case)
  claim every other: Case {
    if remembers((old state).recused, other) { remembers(state.recused, other) }
  }

  if case.former_judges.is_empty() { return }

  sides = Parties(case.filing)
  key = key_for(sides)
  var row = state.recused.get(key) else Recused { parties: sides }
  row.judges.extend(case.recused())
  if case.withdrawn is not none { row.from_withdrawn.extend(case.recused()) }
  state.recused.put(key, row)
}

// Whether the judge was recused from a case that step 1 or step 2 would find for this one.
pub spec fn is_barred(rows: RecusedTable, caption: Caption, judge: Text) -> Bool {
  any key: RecusedKey {
    rows.row(key) is some(row) and row.judges.has(judge) and bears_on(key, row, judge, caption)
  }
}

pub fn judges_for(rows: RecusedTable, caption: Caption) -> Set<Text> {
  claim every judge: Text { result.has(judge) == is_barred(rows, caption, judge) }

  same_parties = rows.all().under(caption.id).keys()
  worth_reading = party_search.candidates(rows, caption, same_parties)
  prove every key: RecusedKey {
    every judge: Text {
      if rows.row(key) is some(row) and bears_on(key, row, judge, caption) {
        worth_reading.has(key)
      }
    }
  }

  var found = Set<Text>()
  for at, key in worth_reading {
    invariant every done in worth_reading[..at] {
      if rows.row(done) is some(row) {
        every judge in row.judges {
          if bears_on(done, row, judge, caption) { found.has(judge) }
        }
      }
    }

    _ = rows.read(key, row => {
      for judge in row.judges {
        if not found.has(judge) and bears_on(key, row, judge, caption) { found.add(judge) }
      }
    })
  }

  found
}

fn bears_on(key: RecusedKey, row: Recused, judge: Text, caption: Caption) -> Bool {
  (parties_id, _) = key
  parties_id == caption.id or caption.shares_a_dispute(row.parties, row.from_withdrawn.has(judge))
}
