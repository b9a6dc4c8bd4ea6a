// Compares a new case's parties with those of earlier cases.
import ./cases { Filing }
import ./parties { Parties, Party }

// `id` is that of the new case's parties, and each side has all of its names' keys.
pub data Caption { id: Text, one_side: Set<Text>, other_side: Set<Text> }

pub fn Caption.new(filing: Filing) -> Caption {
  sides = Parties(filing)
  Caption {
    id: sides.id,
    one_side: parties.keys_of(sides.one_side),
    other_side: parties.keys_of(sides.other_side),
  }
}

// Whether the same two parties face each other in both cases. One shared party isn't enough, or
// every prosecution would go to one judge.
pub fn Caption.shares_a_dispute(self, earlier: Parties) -> Bool {
  claim result == any one in @one_side {
    any opponent in @other_side {
      (is_on(earlier.one_side, one) and is_on(earlier.other_side, opponent))
        or (is_on(earlier.one_side, opponent) and is_on(earlier.other_side, one))
    }
  }

  (shares_a_party(@one_side, earlier.one_side) and shares_a_party(@other_side, earlier.other_side))
    or (shares_a_party(@one_side, earlier.other_side)
      and shares_a_party(@other_side, earlier.one_side))
}

spec fn is_on(side: [Party], key: Text) -> Bool {
  any party in side { party.has(key) }
}

fn shares_a_party(side: Set<Text>, earlier: [Party]) -> Bool {
  earlier.any(party => party.any(key => side.has(key)))
}
