// Closes up the spaces between initials, so that "J. R." can match "JR".
part of names

// A space between two initials, which comes before the word at `at`. `is_even` if they're typed
// alike, as in "J. R." or "J R", and not as in "B L." or "B, L.".
data Gap { at: Int, is_even: Bool }

fn Gap.before(words: [Str], at: Int) -> Gap? {
  left = try words[at - 1].trim_chars("-").split('-').last()
  right = try words[at].trim_chars("-").split('-').first()
  if not are_initials(left) or not are_initials(right) { return none }

  has_mark = words[at - 1].ends_with("-") or words[at].starts_with("-")
  Gap { at, is_even: not has_mark and left.ends_with(".") == right.ends_with(".") }
}

// Each guess is another copy of the name, and the largest filing has to be dealt in one change.
const bytes_for_guesses = 400

// Returns the spacings of what `plain` returned, best first: as typed, and then with its initials
// closed up. A word of one letter looks like an initial, as in "Plan B L L C", so this also guesses
// that any one gap ends a word.
fn spacings(take text: Text) -> List<Text> {
  words = text.words().list()
  var gaps = List<Gap>()
  for at in 1..words.size {
    if Gap.before(words, at) is some(gap) { gaps.push(gap) }
  }

  if gaps.is_empty() { return [text] }

  var choices: List<List<Gap>> = [[], gaps]
  choices.push_unique(gaps.filter(gap => gap.is_even))
  for kept in gaps.last_items(bytes_for_guesses / text.size) {
    choices.push_unique(gaps.filter(gap => gap != kept))
  }

  choices.map(closed => joined_at(words, closed))
}

fn are_initials(word: Str) -> Bool {
  word.split('.').all(part => part.is_empty() or is_initial(part))
}

fn is_initial(word: Str) -> Bool { word.char_count() == 1 and not is_number(word) }

fn joined_at(words: [Str], gaps: [Gap]) -> Text {
  var text = ""
  for at, word in words {
    if at > 0 and not gaps.any(gap => gap.at == at) { text.push(' ') }
    text.add(word)
  }

  text
}

// The order of words doesn't matter, so as separate ones "A.B." would match "B.A.".
fn with_initials_joined(spaced: Str) -> Text {
  var joined = "", follows_initial = false
  for word in spaced.words() {
    if not joined.is_empty() and not (follows_initial and is_initial(word)) { joined.push(' ') }
    joined.add(word)
    follows_initial = is_initial(word)
  }

  joined
}
