// Finds the rows that may bear on a new case, in the record of disputes or that of recusals.
import server/store
import ./captions { Caption }
import ./parties { Parties }

// A row that stands for cases between the same parties.
pub trait PartyRow: Copy + Owned { sides(self) -> read Parties uses nothing }

pub data PartyIndexes { party: store.Index<Text> }

pub PartyIndexes is store.Indexes<any store.SavedKey, any PartyRow> {
  fn add_keys(edit self, _key: K, row: V) {
    claim every party: Text {
      @party.has(party) == ((old self).party.has(party) or row.sides().has(party))
    }

    for party in row.sides().everyone() { @party.add(party) }
  }
}

pub type PartyTable<K: store.SavedKey, V: PartyRow> =
  store.Table<K, V, store.InMemory, PartyIndexes>

// Returns the keys of the rows that are worth reading, each once. `same_parties` is those that are
// under the caption's id. The search would find them anyway, but a proof can't tell who a row's
// parties are from their hash.
pub fn candidates<K: store.SavedKey + Key, V: PartyRow>(
  rows: PartyTable<K, V>,
  caption: Caption,
  same_parties: [K],
) -> List<K> {
  claim every key in same_parties { result.has(key) }
  claim every key: K {
    every is_withdrawn: Bool {
      if rows.row(key) is some(row) and caption.shares_a_dispute(row.sides(), is_withdrawn) {
        result.has(key)
      }
    }
  }

  // Each has someone from both sides, so search by the side that's been in court less often.
  (one, other) = (caption.one_side.keys, caption.other_side.keys)
  var keys =
    rows_naming(rows, if appearances(rows, one) <= appearances(rows, other) { one } else { other })
  keys.extend(same_parties)
  keys.keys()
}

fn rows_naming<K: store.SavedKey + Key, V: PartyRow>(
  rows: PartyTable<K, V>,
  side: Set<Text>,
) -> Set<K> {
  claim every party in side {
    every key: K {
      if rows.row(key) is some(row) and row.sides().has(party) { result.has(key) }
    }
  }

  var keys = Set<K>()
  for party in side {
    invariant every done in side {
      every key: K {
        if not _rest.has(done) and rows.row(key) is some(row) and row.sides().has(done) {
          keys.has(key)
        }
      }
    }

    keys.extend(rows.all_with_key(it => it.party, party).keys())
  }

  keys
}

fn appearances<K: store.SavedKey, V: PartyRow>(rows: PartyTable<K, V>, side: Set<Text>) -> Int {
  side.map(party => rows.count_by(it => it.party, party)).sum()
}
