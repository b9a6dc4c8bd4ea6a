// The names of people and companies. Names are compared by their keys, so that retyping one another
// way doesn't hide a conflict or a refiling.
part name_initials, name_marks, name_placeholders

import text_search
import unicode

// No script's letters more than triple in a key, but a sign such as ﷺ stands for a whole phrase.
// A filing full of those could take longer than a closing has for one change.
pub type Name = Text
  where it.size <= 200 and 1 <= key(it).size <= 600,
    "must have a letter or a digit, and at most 200 bytes, or 600 with its signs spelled out"

table CompanyWord | short: Str {
  company         | "co"
  corporation     | "corp"
  incorporated    | "inc"
  limited         | "ltd"
}

fn company_word(word: Str) -> CompanyWord? {
  CompanyWord.all.first_where(it => word == it.name or word == it.short)
}

fn is_filler(word: Str) -> Bool {
  word is "and" | "llc" | "llp" | "the" or company_word(word) is not none
}

// A punctuation mark may stand for a space or for nothing, as in "Smith-Jones" and "Wal-Mart", so a
// name is read in each of these ways.
type Reading =
  | usual   // Only periods and apostrophes are left out, so "A.C.M.E." is "Acme".
  | joined  // Every mark is left out.
  | parted  // Every mark is a space, but initials are one word, so "J. R." is "J.R.".

// Takes what `plain` returns, and leaves only words and spaces.
fn Reading.words_in(self, text: Str) -> Text {
  match self {
    :usual => text.replace(".", "").replace("-", " ")
    :joined => text.replace(".", "").replace("-", "")
    :parted => with_initials_joined(text.replace(".", " ").replace("-", " "))
  }
}

// Ignores case, accents, invisible characters, filler words and the order of words.
pub fn key(name: Str) -> Text { key_of_words(Reading.usual.words_in(plain(name))) }

// The keys that a name is matched by, in order and each once. Two names match if they share one of
// `all`. `main` is from just one reading.
pub data Keys { main: List<Text>, all: List<Text> }

pub fn Keys.new(name: Str) -> Keys {
  each_reading = readings(name)
  Keys { main: matched_by(each_reading.first_items(1)), all: matched_by(each_reading) }
}

pub fn Keys.is_placeholder(self) -> Bool { @all.any(key => is_placeholder(key)) }

pub fn keys(names: [Text]) -> List<Text> { matched_by(names.flat_map(name => readings(name))) }

// A name that's typed in several ways is kept once, if they match just the same names.
pub fn without_repeats(names: [Name]) -> List<Text> {
  Map.of(names, name => (keys([name]), name)).values()
}

// Returns the name's key in each reading of each spacing. No way of punctuating a placeholder, such
// as "John-Doe", makes it a real name.
fn readings(name: Str) -> List<Text> {
  var wordings = List<Text>()
  for text in spacings(plain(name)) {
    for reading in Reading.all { wordings.push_unique(reading.words_in(text)) }
  }

  var all = wordings.map(words => key_of_words(words))
  if all.any(each => is_placeholder(each)) { all.retain(each => is_placeholder(each)) }
  all
}

// A name that's all filler goes by each of its company words, since any of them could be the
// company's own name. So "The Limited, Inc." matches "The Limited".
fn matched_by(name_keys: [Text]) -> List<Text> {
  var all = List<Text>()
  for whole in name_keys {
    kept = whole.words().filter_map(word => company_word(word))
    if kept.is_empty() { all.push(whole) }
    for word in kept { all.push(word.name) }
  }

  all.sort()
  all.dedup()
  all
}

fn key_of_words(spaced: Str) -> Text {
  words = spaced.words().list().sorted()
  telling = words.filter(word => not is_filler(word))
  if telling.is_empty() { words.join(" ") } else { telling.join(" ") }
}
