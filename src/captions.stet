// Compares a new case's parties with those of earlier cases, by the list of formal parties as it
// stands. A name is a principal of its side if it isn't listed, or if it's alone there, which means
// that the side has no unlisted name.
import ./cases { Filing }
import ./formal_parties { FormalParties }
import ./names { Keys }
import ./parties { Parties }

// The keys of all of a side's names, and those of just its principals.
pub data Side { keys: Set<Text>, principals: Set<Text> }

// `id` is that of the new case's parties.
pub data Caption { id: Text, one_side: Side, other_side: Side, formal: Frozen<FormalParties> }

pub fn Caption.new(filing: Filing, formal: Frozen<FormalParties>) -> Caption {
  Parties { id, one_side, other_side, .. } = Parties(filing)
  Caption { id, one_side: Side(one_side, formal), other_side: Side(other_side, formal), formal }
}

pub spec fn Caption.is_of(self, filing: Filing, formal: Frozen<FormalParties>) -> Bool {
  Caption(filing, formal) returns _ and identical(self, Caption(filing, formal))
}

fn Side.new(side: [Keys], formal: FormalParties) -> Side {
  claim every key: Text { result.keys.has(key) == is_on(side, key) }
  claim every key: Text {
    result.principals.has(key) == is_principal(side, key, formal)
  }

  unlisted = side.filter(party => not formal.has(party))
  Side {
    keys: parties.keys_on(side),
    principals: parties.keys_on(if unlisted.is_empty() { side } else { unlisted[..] }),
  }
}

spec fn is_on(side: [Keys], key: Text) -> Bool {
  any party in side { party.has(key) }
}

spec fn is_principal(side: [Keys], key: Text, formal: FormalParties) -> Bool {
  any party in side {
    party.has(key) and (not formal.has(party) or every each in side { formal.has(each) })
  }
}

// Whether the same two parties face each other in both cases. One shared party isn't enough, or
// every prosecution would go to one judge.
pub fn Caption.shares_a_dispute(self, earlier: Parties, is_withdrawn: Bool) -> Bool {
  claim result == any one in @one_side.keys {
    any opponent in @other_side.keys {
      (@is_shared(one, @one_side, earlier.one_side, is_withdrawn)
          and @is_shared(opponent, @other_side, earlier.other_side, is_withdrawn))
        or (@is_shared(one, @one_side, earlier.other_side, is_withdrawn)
          and @is_shared(opponent, @other_side, earlier.one_side, is_withdrawn))
    }
  }

  // Whatever is listed, adding to the names that a withdrawn case is compared by never makes it a
  // new dispute.
  claim if is_withdrawn
      and @one_side.has_all_of(earlier.one_side)
      and @other_side.has_all_of(earlier.other_side) {
    result
  }

  (@shares_a_party(@one_side, earlier.one_side, is_withdrawn)
      and @shares_a_party(@other_side, earlier.other_side, is_withdrawn))
    or (@shares_a_party(@one_side, earlier.other_side, is_withdrawn)
      and @shares_a_party(@other_side, earlier.one_side, is_withdrawn))
}

spec fn Caption.is_shared(
  self,
  key: Text,
  side: Side,
  earlier: [Keys],
  is_withdrawn: Bool,
) -> Bool {
  (is_ours, is_theirs) = (side.principals.has(key), is_principal(earlier, key, @formal))
  is_on(earlier, key) and ((is_ours and is_theirs) or (is_withdrawn and (is_ours or is_theirs)))
}

spec fn Side.has_all_of(self, earlier: [Keys]) -> Bool {
  not earlier.is_empty() and every party in earlier {
    any key in party { @keys.has(key) }
  }
}

// The party has to be a principal in both cases. In one is enough if the earlier case is withdrawn,
// or adding a party beside a listed name, or dropping one, would win a fresh draw.
fn Caption.shares_a_party(self, side: Side, earlier: [Keys], is_withdrawn: Bool) -> Bool {
  claim result == any key in side.keys { @is_shared(key, side, earlier, is_withdrawn) }

  are_all_listed = earlier.all(party => @formal.has(party))
  earlier.any(party => party.any(key => {
    if not side.keys.has(key) { return false }
    (is_ours, is_theirs) = (side.principals.has(key), are_all_listed or not @formal.has(party))
    if is_withdrawn { is_ours or is_theirs } else { is_ours and is_theirs }
  }))
}
