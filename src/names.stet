// The names of people and companies. Names are compared by their keys, so that retyping one another
// way doesn't hide a conflict or a refiling.
import text_search
import unicode

// No script's letters more than triple in a key, but a sign such as ﷺ stands for a whole phrase.
// A filing full of those could take longer than a closing has for one change.
pub type Name = Text
  where it.size <= 200 and 1 <= key(it).size <= 600,
    "must have a letter or a digit, and at most 200 bytes, or 600 with its signs spelled out"

table CompanyWord | short: Str {
  company         | "co"
  corporation     | "corp"
  incorporated    | "inc"
  limited         | "ltd"
}

fn company_word(word: Str) -> CompanyWord? {
  CompanyWord.all.first_where(it => word == it.name or word == it.short)
}

fn is_filler(word: Str) -> Bool {
  word is "and" | "llc" | "llp" | "the" or company_word(word) is not none
}

// A punctuation mark may stand for a space or for nothing, as in "Smith-Jones" and "Wal-Mart", so a
// name is read in each of these ways.
type Reading =
  | usual   // Only periods and apostrophes are left out, so "A.C.M.E." is "Acme".
  | joined  // Every mark is left out.
  | parted  // Every mark is a space, but initials are one word, so "J. R." is "J.R.".

// Ignores case, accents, invisible characters, filler words and the order of words.
pub fn key(name: Str) -> Text { key_of_words(Reading.usual.words_in(plain(name))) }

// The keys that a name is matched by, in order and each once. Two names match if they share one of
// `all`. `main` is from just one reading.
pub data Keys { main: List<Text>, all: List<Text> }

pub fn Keys.new(name: Str) -> Keys {
  each_reading = readings(name)
  Keys { main: matched_by(each_reading.first_items(1)), all: matched_by(each_reading) }
}

pub fn Keys.is_placeholder(self) -> Bool { @all.any(key => is_placeholder(key)) }

pub fn keys(names: [Text]) -> List<Text> { matched_by(names.flat_map(name => readings(name))) }

// A name that's typed in several ways is kept once, if they match just the same names.
pub fn without_repeats(names: [Name]) -> List<Text> {
  Map.of(names, name => (keys([name]), name)).values()
}

// Returns the name's key in each reading of each spacing. No way of punctuating a placeholder, such
// as "John-Doe", makes it a real name.
fn readings(name: Str) -> List<Text> {
  var wordings = List<Text>()
  for text in spacings(plain(name)) {
    for reading in Reading.all { wordings.push_unique(reading.words_in(text)) }
  }

  var all = wordings.map(words => key_of_words(words))
  if all.any(each => is_placeholder(each)) { all.retain(each => is_placeholder(each)) }
  all
}

// A name that's all filler goes by each of its company words, since any of them could be the
// company's own name. So "The Limited, Inc." matches "The Limited".
fn matched_by(name_keys: [Text]) -> List<Text> {
  var all = List<Text>()
  for whole in name_keys {
    kept = whole.words().filter_map(word => company_word(word))
    if kept.is_empty() { all.push(whole) }
    for word in kept { all.push(word.name) }
  }

  all.sort()
  all.dedup()
  all
}

// Returns the name without case, accents or invisible characters. It has "." for each period or
// apostrophe, and "-" for any other mark.
fn plain(name: Str) -> Text {
  var text = ""
  for c in folded(name).chars {
    if unicode.is_default_ignorable(c) { continue }
    if is_in_word(c) {
      text.push_char(c)
    } else if c is '.' | '\'' {
      text.push('.')
    } else {
      text.push(if unicode.is_punctuation_or_symbol(c) { '-' } else { ' ' })
    }
  }

  text
}

fn folded(name: Str) -> Text {
  if name.is_ascii() { return name.lower_ascii() }

  // NFKD would turn ´, which is some keyboards' apostrophe, into a space, and ™ and ℠ into letters.
  marked = name.replace("´", "'").replace("™", "®").replace("℠", "®")
  text_search.fold(unicode.nfkd(unicode.fold_full(unicode.nfkd(marked))))
}

// A space between two initials, which comes before the word at `at`. `is_even` if they're typed
// alike, as in "J. R." or "J R", and not as in "B L." or "B, L.".
data Gap { at: Int, is_even: Bool }

fn Gap.before(words: [Str], at: Int) -> Gap? {
  left = try words[at - 1].trim_chars("-").split('-').last()
  right = try words[at].trim_chars("-").split('-').first()
  if not are_initials(left) or not are_initials(right) { return none }

  has_mark = words[at - 1].ends_with("-") or words[at].starts_with("-")
  Gap { at, is_even: not has_mark and left.ends_with(".") == right.ends_with(".") }
}

// Each guess is another copy of the name, and the largest filing has to be dealt in one change.
const bytes_for_guesses = 400

// Returns what `plain` did, and then the same with its initials closed up. A word of one letter
// looks like an initial, as in "Plan B L L C", so this also guesses that any one gap ends a word.
fn spacings(take text: Text) -> List<Text> {
  words = text.words().list()
  var gaps = List<Gap>()
  for at in 1..words.size {
    if Gap.before(words, at) is some(gap) { gaps.push(gap) }
  }

  if gaps.is_empty() { return [text] }

  var choices: List<List<Gap>> = [[], gaps]
  choices.push_unique(gaps.filter(gap => gap.is_even))
  for kept in gaps.last_items(bytes_for_guesses / text.size) {
    choices.push_unique(gaps.filter(gap => gap != kept))
  }

  choices.map(closed => joined_at(words, closed))
}

fn are_initials(word: Str) -> Bool {
  word.split('.').all(part => part.is_empty() or is_initial(part))
}

fn is_initial(word: Str) -> Bool { word.char_count() == 1 and not is_number(word) }

fn joined_at(words: [Str], gaps: [Gap]) -> Text {
  var text = ""
  for at, word in words {
    if at > 0 and not gaps.any(gap => gap.at == at) { text.push(' ') }
    text.add(word)
  }

  text
}

// Takes what `plain` returns, and leaves only words and spaces.
fn Reading.words_in(self, text: Str) -> Text {
  match self {
    :usual => text.replace(".", "").replace("-", " ")
    :joined => text.replace(".", "").replace("-", "")
    :parted => with_initials_joined(text.replace(".", " ").replace("-", " "))
  }
}

fn key_of_words(spaced: Str) -> Text {
  words = spaced.words().list().sorted()
  telling = words.filter(word => not is_filler(word))
  if telling.is_empty() { words.join(" ") } else { telling.join(" ") }
}

// The order of words doesn't matter, so as separate ones "A.B." would match "B.A.".
fn with_initials_joined(spaced: Str) -> Text {
  var joined = "", follows_initial = false
  for word in spaced.words() {
    if not joined.is_empty() and not (follows_initial and is_initial(word)) { joined.push(' ') }
    joined.add(word)
    follows_initial = is_initial(word)
  }

  joined
}

const unnamed_words: List<Text> = ["doe", "does", "occupants", "unknown"]

const qualifiers: List<Text> = [
  "all", "any", "heirs", "inclusive", "jane", "john", "other", "persons", "through",
]

// Whether this is the key of a stand-in for an unnamed party, such as "Does 1-10, inclusive".
pub fn is_placeholder(name_key: Str) -> Bool {
  name_key.words().any(word => unnamed_words.has(word))
    and name_key.words()
      .all(word => unnamed_words.has(word) or qualifiers.has(word) or is_number(word))
}

fn is_number(word: Str) -> Bool { word.char_list().all(c => unicode.is_digit(c)) }

// Many scripts write their vowels as marks.
fn is_in_word(c: Char) -> Bool {
  unicode.is_letter(c)
    or unicode.is_digit(c)
    or unicode.category(c) is :nonspacing_mark | :spacing_mark
}
