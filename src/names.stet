// The names of people and companies. Names are compared by their keys, so that retyping one another
// way doesn't hide a conflict or a refiling.
part name_initials, name_marks, name_placeholders

import text_search
import unicode

// No script's letters more than triple in a key, but a sign such as ﷺ stands for a whole phrase.
// A filing full of those could take longer than a closing has for one change.
pub type Name = Text
  where it.size <= 200 and 1 <= spelled_out_size(it) <= 600,
    "must have a letter or a digit, and at most 200 bytes, or 600 with its signs spelled out"

fn spelled_out_size(name: Str) -> Int { key_of_words(Reading.usual.words_in(plain(name))).size }

// The keys of one name, in order and each once. Two names match if they share a key.
pub type Keys = List<Text>

pub fn keys_of(name: Str) -> Keys { matched_by(ranked_keys(name)) }

// Returns the keys of all of these names together, in order and each once.
pub fn keys(names: [Text]) -> List<Text> { matched_by(names.flat_map(name => ranked_keys(name))) }

// A name's `keys`, and those of just its best reading. Step 1 goes by the `main_keys`, which
// "Smith-Jones" and "Smith Jones" have in common though only one of them matches "SmithJones".
pub data Parsed { keys: Keys, main_keys: Keys }

pub fn Parsed.new(name: Str) -> Parsed {
  ranked = ranked_keys(name)
  Parsed { keys: matched_by(ranked), main_keys: matched_by(ranked.first_items(1)) }
}

// A name that's typed in several ways is kept once, if they match just the same names.
pub fn without_repeats(names: [Name]) -> List<Text> {
  Map.of(names, name => (keys_of(name), name)).values()
}

// A punctuation mark may stand for a space or for nothing, as in "Smith-Jones" and "Wal-Mart", so a
// name is read in each of these ways. They're listed best first, for `ranked_keys`.
type Reading =
  | usual   // Only periods and apostrophes are left out, so "A.C.M.E." is "Acme".
  | joined  // Every mark is left out.
  | parted  // Every mark is a space, but initials are one word, so "J. R." is "J.R.".

// Takes what `plain` returns, and leaves only words and spaces.
fn Reading.words_in(self, text: Str) -> Text {
  match self {
    :usual => text.replace(".", "").replace("-", " ")
    :joined => text.replace(".", "").replace("-", "")
    :parted => with_initials_joined(text.replace(".", " ").replace("-", " "))
  }
}

// Returns the name's key in each reading of each spacing, best first. So the first is the usual
// reading of the name as it was typed, or the best of those that make it a placeholder. The saved
// parties' ids come from that one, so a new order would be a new way to compare names.
fn ranked_keys(name: Str) -> List<Text> {
  var wordings = List<Text>()
  for text in spacings(plain(name)) {
    for reading in Reading.all { wordings.push_unique(reading.words_in(text)) }
  }

  var ranked = wordings.map(words => key_of_words(words))

  // No way of punctuating a placeholder, such as "John-Doe", makes it a real name.
  if ranked.any(key => is_placeholder_key(key)) { ranked.retain(key => is_placeholder_key(key)) }
  ranked
}

// A key ignores the order of words, and any filler words unless there are no others.
fn key_of_words(spaced: Str) -> Text {
  words = spaced.words().list().sorted()
  telling = words.filter(word => not is_filler(word))
  if telling.is_empty() { words.join(" ") } else { telling.join(" ") }
}

// A name that's all filler goes by each of its company words, since any of them could be the
// company's own name. So "The Limited, Inc." matches "The Limited".
fn matched_by(whole_keys: [Text]) -> List<Text> {
  var all = List<Text>()
  for whole in whole_keys {
    kept = whole.words().filter_map(word => company_word(word))
    if kept.is_empty() { all.push(whole) }
    for word in kept { all.push(word.name) }
  }

  all.sort()
  all.dedup()
  all
}

fn is_filler(word: Str) -> Bool {
  word is "and" | "llc" | "llp" | "the" or company_word(word) is not none
}

table CompanyWord | short: Str {
  company         | "co"
  corporation     | "corp"
  incorporated    | "inc"
  limited         | "ltd"
}

fn company_word(word: Str) -> CompanyWord? {
  CompanyWord.all.first_where(it => word == it.name or word == it.short)
}
