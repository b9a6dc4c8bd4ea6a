// The two sides of a case, by their names' keys.
import codec
import json { Json }
import sha256
import ./cases { Filing }
import ./names { Keys }

// `id` is the same for two cases just if their sides are, whichever one is suing. In a matter with
// no defendants, the plaintiffs stand for both sides. Cases with one id may still match different
// names, as "Wal-Mart" and "Wal Mart" do, and then their `spelling` differs.
pub data Parties { id: Text, spelling: u64, one_side: List<Keys>, other_side: List<Keys> }

pub fn Parties.new(filing: Filing) -> Parties {
  defendants = if filing.defendants.is_empty() {
    filing.plaintiffs[..]
  } else {
    filing.defendants[..]
  }

  one = compared(filing.plaintiffs.map(name => names.Parsed(name)))
  other = compared(defendants.map(name => names.Parsed(name)))
  (one_side, other_side) =
    (in_order(one.map(name => name.keys)), in_order(other.map(name => name.keys)))

  // "Smith-Jones" has more keys than "Smith Jones", so the id goes by just their main ones.
  id = digest(
    in_order(one.flat_map(name => name.main_keys)),
    in_order(other.flat_map(name => name.main_keys)),
  )

  // This is part of a row's key, and a longer one would slow the search of a large dispute.
  spelling = digest(one_side, other_side).be64(0) else panic("a digest has 32 bytes")
  Parties { id: codec.hex(id), spelling, one_side, other_side }
}

fn in_order<T: Ordered + Copy + Owned>(take items: List<T>) -> List<T> {
  items.sort()
  items.dedup()
  items
}

// It's the same whichever side comes first.
fn digest<T: Json + Ordered + Copy>(one: List<T>, other: List<T>) -> [u8; 32] {
  sides: List<List<T>> = [one, other]
  sha256.sha256(json.encode(sides.sorted()))
}

// Returns the names that a side is compared by. Anyone can add "John Doe" to a caption, so a
// placeholder only counts if there's nothing else to know the side by.
fn compared(side: [names.Parsed]) -> List<names.Parsed> {
  claim every name in side { names.is_placeholder(name.keys) or result.has(name) }
  claim if side.all(name => names.is_placeholder(name.keys)) {
    result == side
  } else {
    every name in result { side.has(name) and not names.is_placeholder(name.keys) }
  }

  real = side.filter(name => not names.is_placeholder(name.keys))
  if real.is_empty() { side } else { real }
}

pub fn keys_on(side: [Keys]) -> Set<Text> {
  claim every key: Text {
    result.has(key) == any party in side { party.has(key) }
  }

  var keys = Set<Text>()
  for party in side { keys.extend(party) }

  keys
}

pub fn Parties.everyone(self) -> Set<Text> { keys_on(@one_side).union(keys_on(@other_side)) }

pub spec fn Parties.has(self, key: Text) -> Bool {
  (any party in @one_side { party.has(key) }) or any party in @other_side { party.has(key) }
}
