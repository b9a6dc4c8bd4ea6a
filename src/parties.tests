import ./samples

fn sides(plaintiffs: [Text], defendants: [Text]) -> Parties {
  Parties(samples.filing(plaintiffs, defendants))
}

test "the same sides have the same id, however they're typed" {
  id = sides(["Ann Lee", "Bo"], ["Acme"]).id
  expect sides(["BO", "Lee, Ann", "Bo"], ["Acme, Inc."]).id == id
  expect sides(["Acme"], ["Ann Lee", "Bo"]).id == id
  expect sides(["Ann-Lee", "Bo"], ["A.C.M.E."]).id == id
  expect sides(["Ann Lee"], ["Acme", "Bo"]).id != id
}

type Person = ann | bo | john | samuel_doe
type Unnamed = doe | does | occupants | unknown
type Qualifier = all | any | heirs | inclusive | jane | john | other | persons | through | the

// Any name that README.md calls a placeholder.
data Placeholder { qualifiers: List<Qualifier>, word: Unnamed, range: (u8, u16)? }

fn Placeholder.typed(self) -> Text {
  numbers = if @range is some((first, last)) { ", {first}-{last}" } else { "" }
  "{@qualifiers.map(it => it.name).join(" ")} {@word.name.upper_ascii()}{numbers}"
}

data Side { first: Person, others: List<Person>, placeholders: List<Placeholder> }

fn Side.real(self) -> List<Text> { (@others + [@first]).map(it => "{it.name}") }

fn Side.typed(self) -> List<Text> { @placeholders.map(it => it.typed()) + @real() }

// Cases are only compared by their Parties, so this covers each way of following an earlier one.
test "placeholders beside a real name don't change a case's parties" (one: Side, other: Side) {
  expect sides(one.typed(), other.typed()) == sides(one.real(), other.real())
  expect sides(one.typed(), []) == sides(one.real(), [])
  expect keys_on(sides(one.typed(), other.typed()).one_side) == Set.of(names.keys(one.real()))
}

test "a side that has only placeholders keeps them all" (unnamed: List<Placeholder>) {
  typed = unnamed.map(it => it.typed())
  expect keys_on(sides(typed, ["Acme"]).one_side) == Set.of(names.keys(typed))
}
