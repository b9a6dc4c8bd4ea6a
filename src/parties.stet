// The two sides of a case, by their names' keys.
import codec
import json
import sha256
import ./cases { Filing }
import ./names

// `id` is the same for two cases just if their sides are, whichever one is suing. In a matter with
// no defendants, the plaintiffs stand for both sides. Cases with one id may still match different
// names, as "Wal-Mart" and "Wal Mart" do, and then their `spelling` differs.
pub data Parties { id: Text, spelling: [u8; 32], one_side: Set<Text>, other_side: Set<Text> }

pub fn Parties.new(filing: Filing) -> Parties {
  plaintiffs = names.Keys(filing.plaintiffs)
  defendants = names.Keys(
    if filing.defendants.is_empty() { filing.plaintiffs[..] } else { filing.defendants[..] }
  )

  // "Smith-Jones" has more keys than "Smith Jones", so the id goes by just their main ones.
  sides: List<List<Text>> = [compared(plaintiffs.main), compared(defendants.main)]
  spelled: List<List<Text>> = [compared(plaintiffs.all), compared(defendants.all)]
  Parties {
    id: codec.hex(sha256.sha256(json.encode(sides.sorted()))),
    spelling: sha256.sha256(json.encode(spelled.sorted())),
    one_side: Set.of(spelled[0]),
    other_side: Set.of(spelled[1]),
  }
}

// Returns the keys that a side is compared by. Anyone can add "John Doe" to a caption, so a
// placeholder only counts if there's nothing else to know the side by.
fn compared(side: [Text]) -> List<Text> {
  claim every key in side { names.is_placeholder(key) or result.has(key) }
  claim if side.all(key => names.is_placeholder(key)) {
    result == side
  } else {
    every key in result { side.has(key) and not names.is_placeholder(key) }
  }

  real = side.filter(key => not names.is_placeholder(key))
  if real.is_empty() { side } else { real }
}

pub fn Parties.everyone(self) -> Set<Text> { @one_side.union(@other_side) }

pub spec fn Parties.has(self, party: Text) -> Bool {
  @one_side.has(party) or @other_side.has(party)
}

// Whether the same two parties face each other in both cases. One shared party isn't enough, or
// every prosecution would go to one judge.
pub fn Parties.share_a_dispute(self, other: Parties) -> Bool {
  claim result == any one in @one_side {
    any opponent in @other_side {
      (other.one_side.has(one) and other.other_side.has(opponent))
        or (other.one_side.has(opponent) and other.other_side.has(one))
    }
  }

  (@one_side.has_any(other.one_side) and @other_side.has_any(other.other_side))
    or (@one_side.has_any(other.other_side) and @other_side.has_any(other.one_side))
}
