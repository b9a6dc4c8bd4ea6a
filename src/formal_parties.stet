// The names that captions carry as a formality, such as "United States" in a foreclosure. A name
// can't show that it's one, so the registrar lists them.
import server/store
import ./names { Keys, Name }

// `names` is as they were typed.
pub data FormalParties { names: Set<Text> = Set(), keys: Set<Text> = Set() }

pub FormalParties is store.Row {
  version = 2
  fn upgrade(take old: FormalPartiesV1) -> FormalParties {
    _ = old.keys  // They're made again, by today's rules.
    FormalParties { names: old.names, keys: Set.of(names.keys(old.names.keys())) }
  }
}

// Its keys are from when a name had only one spacing, and ™ was two letters.
data FormalPartiesV1 { names: Set<Text> = Set(), keys: Set<Text> = Set() }
pub FormalPartiesV1 is store.Row

pub fn FormalParties.new(listed: [Name]) -> FormalParties {
  FormalParties { names: Set.of(names.without_repeats(listed)), keys: Set.of(names.keys(listed)) }
}

// A name is listed if it matches any name on the list.
pub fn FormalParties.has(self, name_keys: Keys) -> Bool { name_keys.any(key => @keys.has(key)) }
