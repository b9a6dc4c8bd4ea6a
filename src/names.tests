fn are_matched(one: Str, other: Str) -> Bool {
  Set.of(keys_of(one)).has_any(Set.of(keys_of(other)))
}

// Whether they match, and count as the same party in step 1 too.
fn are_same_party(one: Str, other: Str) -> Bool {
  are_matched(one, other) and Parsed(one).main_keys == Parsed(other).main_keys
}

test "a name has the same keys alone, in a list and as a party" (name: Text) {
  parsed = Parsed(name)
  expect parsed.keys == keys_of(name) and keys([name]) == keys_of(name)
  expect not parsed.main_keys.is_empty() and parsed.main_keys.all(key => parsed.keys.has(key))
}

test "the main keys are from the usual reading as typed, or from the best that's a placeholder" {
  (name, main_key) = each(
    ("Wal-Mart", "mart wal"),
    ("O'Neil", "oneil"),
    ("J. R. Ewing", "ewing j r"),
    ("John.Doe", "doe john"),
    ("Doe L-L-C 1-2", "12 doe"),
  )
  expect Parsed(name).main_keys == [main_key]
}

test "retyping a name doesn't make it another party" {
  retyped = each("José O'Neil", "ONEIL, Jose", " jose\u{a0}o’neil. ", "Jo\u{200b}se\u{301} ＯNeil")
  expect Parsed(retyped).main_keys == ["jose oneil"] and are_matched(retyped, "Jose Oneil")
  company = each("Acme", "The A.C.M.E. Co.", "ACME, Inc.", "Acme L.L.C.")
  expect keys_of(company) == ["acme"]
  expect are_same_party("Smith-Jones & Sons", "Smith Jones and Sons")
}

test "no letter's capital has other keys" {
  for code in 0..0x2000 {
    letter = "{Char.of(u32(code)) else continue}"
    expect Parsed("x{unicode.upper(letter)}") == Parsed("x{letter}")
  }
}

test "no accent or apostrophe makes another party" {
  for code in 0x300..=0x36f {
    // This one is a Greek letter, written under another.
    if code != 0x345 {
      expect keys_of("a{Char.of(u32(code)) else continue}b") == ["ab"]
    }
  }

  expect Parsed("O{each("'", "’", "‘", "ʼ", "ʻ")}Neil")
    == Parsed { keys: ["neil o", "oneil"], main_keys: ["oneil"] }
}

test "a company word never matters, whether it's long, short or missing" (name: Name) {
  // A name that's all filler has nothing else to be known by.
  if Parsed("x {name}").main_keys == ["x"] { return }

  word = each("Co.", "COMPANY", "Corp", "Corporation", "Inc.", "Incorporated", "Ltd", "limited")
  expect are_same_party("{name}, {word}", name) and are_same_party("The {word} {name}", name)
}

test "a company that's called by a company word is matched like any other" {
  (long, short) = each(
    ("Limited", "Ltd."),
    ("Corporation", "Corp."),
    ("Company", "Co."),
    ("Incorporated", "Inc."),
  )
  word = each(
    "",
    "LLC",
    "Co.",
    "Company",
    "Corp.",
    "Corporation",
    "Inc.",
    "Incorporated",
    "Ltd",
    "Limited",
  )
  expect are_matched("The {each(long, short)} {word}", long)
  expect keys_of("The {long} {word}") == keys_of("{short} {word}")
}

expect not are_matched("The Company", "The Limited")
  and not are_matched("The Company", "The Corporation")

test "different names don't match" {
  expect not are_matched("Amy Lee", "May Lee")
  expect not are_matched("Unit 1", "Unit 2")
  expect not are_matched("राम", "रमा")
  expect not are_matched("かとう", "がとう") and not are_matched("ไม้", "ไม่")
  expect keys_of("The Co") == ["company"] and spelled_out_size("The Co") == 6
}

test "reading a name's marks in several ways keeps different names apart" {
  expect not are_matched("A.B.C. Corp.", "C.B.A. Corp.")
  expect not are_matched("J.R. Ewing", "R. J. Ewing")
  expect not are_matched("Ann Ali", "Anna Li")
  expect not are_matched("Lot 1 2", "Lot 12")
  expect not are_matched("Smith-Jones", "Smith")
}

test "spaced initials are found among other letters and marks" {
  (spaced, other) = each(
    ("A. B. C. L. L. C.", "ABC"),
    ("Plan B L L C", "Plan B"),
    ("Macy's L. L. C", "Macys"),
    ("Wal-Mart, L. L. C.", "Walmart"),
    ("O'Neil,J. R.", "JR O'Neil"),
    ("O'Neil, J. R. M. D.", "JR O'Neil MD"),
    ("O'Neil (J . R .)", "JR O'Neil"),
    ("T. J.'s O'Bar", "O'Bar, TJ's"),
    ("B & B O'Neil", "BB O'Neil"),
  )
  expect are_matched(spaced, other)
}

test "an initial is never joined to a word, or dropped" {
  expect not are_matched(each("Ann A", "Ann, A.", "Ann (A)", "Ann & A"), each("Anna", "Ann"))
  expect not are_matched(each("A. Lee", "A (Lee)"), each("Alee", "Lee"))
}

test "wherever a trademark sign stands, it's read as ® is" (before: Text, after: Text) {
  (signed, registered) = ("{before}{each("™", "℠")}{after}", "{before}®{after}")
  expect Parsed(signed) == Parsed(registered)
  expect spelled_out_size(signed) == spelled_out_size(registered)
}

test "a placeholder is one however it's punctuated" {
  expect keys_of(each("John Doe", "John-Doe", "John.Doe", "Doe,John")) == ["doe john"]
}

test "a name needs a letter or a digit" {
  expect Name.of(each("", " ", "...", "®", "™", "℠", "\u{200b}", "a".repeat(201))) is none
  expect Name.of(each("李", "3", "a".repeat(200))) is not none
}

test "a name may be long in any script, but can't be full of signs for whole phrases" {
  expect Name.of(each("각".repeat(66), "ΐ".repeat(100), "Masjid Muhammad ﷺ")) is not none
  expect Name.of("ﷺ".repeat(66)) is none
}

test "the order of two words never matters" (a: Text, b: Text) {
  (one, other) = ("{a} {b}", "{b}, {a}")
  expect spelled_out_size(one) == spelled_out_size(other)

  // Spaced initials are one word, so "L C, Doe L" isn't the placeholder "Doe L L C" reordered.
  if is_placeholder(keys_of(one)) == is_placeholder(keys_of(other)) {
    expect are_same_party(one, other)
  }
}

expect keys(["Lee, Bo", "Ann", "bo lee"]) == ["ann", "bo lee"]

test "a placeholder has a word for an unnamed party, and no word that names one" {
  expect is_placeholder(
    keys_of(
      each(
        "Does 1-10, inclusive",
        "JOHN DOE #2",
        "The Unknown Heirs",
        "Any and All Other Occupants",
        "Jane Does 1 through ٢٠",
        "Persons Unknown",
        "Doe, Inc.",
      )
    )
  )
  expect not is_placeholder(
    keys_of(each("Samuel Doe", "John", "All Other Persons", "12", "Doe 3M", "Doer", "The"))
  )
}
