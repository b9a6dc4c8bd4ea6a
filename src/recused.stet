// Remembers which judges were recused from which parties' cases. They may never again hear those
// parties or that dispute, or a refiling could take the case back to them.
import ./captions { Caption }
import ./cases { Case }
import ./parties { Parties }
import ./state { Recused, RecusedKey, RecusedTable, State }

pub fn key_for(sides: Parties) -> RecusedKey { (sides.id, sides.spelling) }

// Call this when a case loses a judge, and again when it's withdrawn.
pub fn record(edit state: State, case: Case) {
  if case.former_judges.is_empty() { return }

  sides = Parties(case.filing)
  key = key_for(sides)
  var row = state.recused.get(key) else Recused { parties: sides }
  row.judges.extend(case.recused())
  if case.withdrawn is not none { row.from_withdrawn.extend(case.recused()) }
  state.recused.put(key, row)
}

// Returns the judges who were recused from a case that step 1 or step 2 would find for this one.
pub fn judges_for(rows: RecusedTable, caption: Caption) -> Set<Text> {
  var found = Set<Text>()
  for key in candidates(rows, caption) {
    _ = rows.read(key, row => {
      if found.has_all(row.judges) { return }
      if key.0 == caption.id or caption.shares_a_dispute(row.parties, false) {
        found.add_all(row.judges)
      } else if caption.shares_a_dispute(row.parties, true) {
        found.add_all(row.from_withdrawn)
      }
    })
  }

  found
}

// Returns the keys of the rows that are worth reading, in the way that disputes.stet does.
fn candidates(rows: RecusedTable, caption: Caption) -> Set<RecusedKey> {
  (one, other) = (caption.one_side.keys, caption.other_side.keys)
  var keys = Set.of(rows.all().under(caption.id).keys())
  for party in if appearances(rows, one) <= appearances(rows, other) { one } else { other } {
    keys.extend(rows.all_with_key(it => it.party, party).keys())
  }

  keys
}

fn appearances(rows: RecusedTable, side: Set<Text>) -> Int {
  side.map(party => rows.count_by(it => it.party, party)).sum()
}
