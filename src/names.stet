// The names of people and companies. Names are compared by their keys, so that retyping one another
// way doesn't hide a conflict or a refiling.
import unicode

pub type Name = Text
  where it.size <= 200 and not key(it).is_empty(),
    "must have a letter or a digit, and at most 200 bytes"

table CompanyWord | short: Str {
  company         | "co"
  corporation     | "corp"
  incorporated    | "inc"
  limited         | "ltd"
}

fn company_word(word: Str) -> CompanyWord? {
  CompanyWord.all.first_where(it => word == it.name or word == it.short)
}

fn is_filler(word: Str) -> Bool {
  word is "and" | "llc" | "llp" | "the" or company_word(word) is not none
}

// Ignores case, accents, punctuation, invisible characters, filler words and the order of words.
pub fn key(name: Str) -> Text {
  var plain = ""
  for c in unicode.nfkd(unicode.fold_full(unicode.nfkd(name))).chars {
    if is_ignored(c) { continue }
    plain.push_char(if is_in_word(c) { c } else { ' ' })
  }

  words = plain.words().list().sorted()
  telling = words.filter(word => not is_filler(word))
  if telling.is_empty() { words.join(" ") } else { telling.join(" ") }
}

// Returns the keys that these names are matched by, in order and each once. A name that's all
// filler goes by each of its company words, since any of them could be the company's own name. So
// "The Limited, Inc." matches "The Limited".
pub fn keys(names: [Text]) -> List<Text> {
  var all = List<Text>()
  for name in names {
    whole = key(name)
    kept = whole.words().filter_map(word => company_word(word))
    if kept.is_empty() { all.push(whole) }
    for word in kept { all.push(word.name) }
  }

  all.sort()
  all.dedup()
  all
}

const unnamed_words: List<Text> = ["doe", "does", "occupants", "unknown"]

const qualifiers: List<Text> = [
  "all", "any", "heirs", "inclusive", "jane", "john", "other", "persons", "through",
]

// Whether this is the key of a stand-in for an unnamed party, such as "Does 1-10, inclusive".
pub fn is_placeholder(name_key: Str) -> Bool {
  name_key.words().any(word => unnamed_words.has(word))
    and name_key.words()
      .all(word => unnamed_words.has(word) or qualifiers.has(word) or is_number(word))
}

fn is_number(word: Str) -> Bool { word.char_list().all(c => unicode.is_digit(c)) }

// These don't end a word, so "A.C.M.E." is "Acme" and "O'Neil" is "ONeil". The range is the
// accents.
fn is_ignored(c: Char) -> Bool {
  c is '.' | '\'' | '’' | 'ʼ' | '\u{300}'..='\u{36f}' or unicode.is_default_ignorable(c)
}

// Many scripts write their vowels as marks.
fn is_in_word(c: Char) -> Bool {
  unicode.is_letter(c)
    or unicode.is_digit(c)
    or unicode.category(c) is :nonspacing_mark | :spacing_mark
}
