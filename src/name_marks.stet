// Tells a name's letters and digits from its marks, and takes away their case and accents.
part of names

// Returns the name without case, accents or invisible characters. It has "." for each period or
// apostrophe, and "-" for any other mark.
fn plain(name: Str) -> Text {
  var text = ""
  for c in folded(name).chars {
    if unicode.is_default_ignorable(c) { continue }
    if is_in_word(c) {
      text.push_char(c)
    } else if c is '.' | '\'' {
      text.push('.')
    } else {
      text.push(if unicode.is_punctuation_or_symbol(c) { '-' } else { ' ' })
    }
  }

  text
}

fn folded(name: Str) -> Text {
  if name.is_ascii() { return name.lower_ascii() }

  // NFKD would turn ´, which is some keyboards' apostrophe, into a space, and ™ and ℠ into letters.
  marked = name.replace("´", "'").replace("™", "®").replace("℠", "®")
  text_search.fold(unicode.nfkd(unicode.fold_full(unicode.nfkd(marked))))
}

// Many scripts write their vowels as marks.
fn is_in_word(c: Char) -> Bool {
  unicode.is_letter(c)
    or unicode.is_digit(c)
    or unicode.category(c) is :nonspacing_mark | :spacing_mark
}

fn is_number(word: Str) -> Bool { word.char_list().all(c => unicode.is_digit(c)) }
