// The two sides of a case, by their names' keys.
import codec
import json
import sha256
import ./cases { Filing }
import ./names

// `id` is the same for two cases just if their sides are, whichever one is suing. In a matter with
// no defendants, the plaintiffs stand for both sides.
pub data Parties { id: Text, one_side: Set<Text>, other_side: Set<Text> }

pub fn Parties.new(filing: Filing) -> Parties {
  plaintiffs = names.keys(filing.plaintiffs)
  defendants = names.keys(
    if filing.defendants.is_empty() { filing.plaintiffs[..] } else { filing.defendants[..] }
  )
  sides: List<List<Text>> = [plaintiffs, defendants]
  Parties {
    id: codec.hex(sha256.sha256(json.encode(sides.sorted()))),
    one_side: Set.of(plaintiffs),
    other_side: Set.of(defendants),
  }
}

pub fn Parties.everyone(self) -> Set<Text> { @one_side.union(@other_side) }

// Whether the same two parties face each other in both cases. One shared party isn't enough, or
// every prosecution would go to one judge.
pub fn Parties.share_a_dispute(self, other: Parties) -> Bool {
  (@one_side.has_any(other.one_side) and @other_side.has_any(other.other_side))
    or (@one_side.has_any(other.other_side) and @other_side.has_any(other.one_side))
}
