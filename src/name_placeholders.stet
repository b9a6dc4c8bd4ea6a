// Tells a stand-in for an unnamed party, such as "Does 1-10, inclusive", from a real name.
part of names

const unnamed_words: List<Text> = ["doe", "does", "occupants", "unknown"]

const qualifiers: List<Text> = [
  "all", "any", "heirs", "inclusive", "jane", "john", "other", "persons", "through",
]

pub fn is_placeholder(name_keys: Keys) -> Bool { name_keys.any(key => is_placeholder_key(key)) }

fn is_placeholder_key(name_key: Str) -> Bool {
  name_key.words().any(word => unnamed_words.has(word))
    and name_key.words()
      .all(word => unnamed_words.has(word) or qualifiers.has(word) or is_number(word))
}
