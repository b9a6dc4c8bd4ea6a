test "retyping a name doesn't change its key" {
  expect key(
    each("José O'Neil", "ONEIL, Jose", " jose\u{a0}o’neil. ", "Jo\u{200b}se\u{301} ＯNeil")
  ) == "jose oneil"
  expect key(each("Acme", "The A.C.M.E. Co.", "ACME, Inc.", "Acme L.L.C.")) == "acme"
  expect key("Smith-Jones & Sons") == key("Smith Jones and Sons")
}

test "no letter's capital has another key" {
  for code in 0..0x2000 {
    letter = "{Char.of(u32(code)) else continue}"
    expect key("x{unicode.upper(letter)}") == key("x{letter}")
  }
}

test "no accent or apostrophe changes a key" {
  for code in 0x300..=0x36f {
    // This one is a Greek letter, written under another.
    if code != 0x345 { expect key("a{Char.of(u32(code)) else continue}b") == "ab" }
  }

  expect key("O{each("'", "’", "‘", "ʼ", "ʻ")}Neil") == "oneil"
}

test "a company word never matters, whether it's long, short or missing" (name: Name) {
  // A name that's all filler has nothing else to be known by.
  if key("x {name}") == "x" { return }

  word = each("Co.", "COMPANY", "Corp", "Corporation", "Inc.", "Incorporated", "Ltd", "limited")
  expect key("{name}, {word}") == key(name) and key("The {word} {name}") == key(name)
}

fn are_matched(one: Text, other: Text) -> Bool {
  Set.of(keys([one])).has_any(Set.of(keys([other])))
}

test "a company that's called by a company word is matched like any other" {
  (long, short) = each(
    ("Limited", "Ltd."),
    ("Corporation", "Corp."),
    ("Company", "Co."),
    ("Incorporated", "Inc."),
  )
  word = each(
    "",
    "LLC",
    "Co.",
    "Company",
    "Corp.",
    "Corporation",
    "Inc.",
    "Incorporated",
    "Ltd",
    "Limited",
  )
  expect are_matched("The {each(long, short)} {word}", long)
  expect keys(["The {long} {word}"]) == keys(["{short} {word}"])
}

expect not are_matched("The Company", "The Limited")
  and not are_matched("The Company", "The Corporation")

test "different names keep different keys" {
  expect key("Amy Lee") != key("May Lee")
  expect key("Unit 1") != key("Unit 2")
  expect key("राम") != key("रमा")
  expect key("かとう") != key("がとう") and key("ไม้") != key("ไม่")
  expect key("The Co") == "co the"
}

test "reading a name's marks in several ways keeps different names apart" {
  expect not are_matched("A.B.C. Corp.", "C.B.A. Corp.")
  expect not are_matched("J.R. Ewing", "R. J. Ewing")
  expect not are_matched("Ann Ali", "Anna Li")
  expect not are_matched("Lot 1 2", "Lot 12")
  expect not are_matched("Smith-Jones", "Smith")
}

test "spaced initials are found among other letters and marks" {
  (spaced, other) = each(
    ("A. B. C. L. L. C.", "ABC"),
    ("Plan B L L C", "Plan B"),
    ("Macy's L. L. C", "Macys"),
    ("Wal-Mart, L. L. C.", "Walmart"),
    ("O'Neil,J. R.", "JR O'Neil"),
    ("O'Neil, J. R. M. D.", "JR O'Neil MD"),
    ("O'Neil (J . R .)", "JR O'Neil"),
    ("T. J.'s O'Bar", "O'Bar, TJ's"),
    ("B & B O'Neil", "BB O'Neil"),
  )
  expect are_matched(spaced, other)
}

test "an initial is never joined to a word, or dropped" {
  expect not are_matched(each("Ann A", "Ann, A.", "Ann (A)", "Ann & A"), each("Anna", "Ann"))
  expect not are_matched(each("A. Lee", "A (Lee)"), each("Alee", "Lee"))
}

test "wherever a trademark sign stands, it's read as ® is" (before: Text, after: Text) {
  (signed, registered) = ("{before}{each("™", "℠")}{after}", "{before}®{after}")
  expect Keys(signed) == Keys(registered) and key(signed) == key(registered)
}

test "a placeholder is one however it's punctuated" {
  expect keys([each("John Doe", "John-Doe", "John.Doe", "Doe,John")]) == ["doe john"]
}

test "a name needs a letter or a digit" {
  expect Name.of(each("", " ", "...", "®", "™", "℠", "\u{200b}", "a".repeat(201))) is none
  expect Name.of(each("李", "3", "a".repeat(200))) is not none
}

test "a name may be long in any script, but can't be full of signs for whole phrases" {
  expect Name.of(each("각".repeat(66), "ΐ".repeat(100), "Masjid Muhammad ﷺ")) is not none
  expect Name.of("ﷺ".repeat(66)) is none
}

test "the order of two words never matters" (a: Text, b: Text) {
  expect key("{a} {b}") == key("{b}, {a}")
}

expect keys(["Lee, Bo", "Ann", "bo lee"]) == ["ann", "bo lee"]

test "a placeholder has a word for an unnamed party, and no word that names one" {
  expect is_placeholder(
    key(
      each(
        "Does 1-10, inclusive",
        "JOHN DOE #2",
        "The Unknown Heirs",
        "Any and All Other Occupants",
        "Jane Does 1 through ٢٠",
        "Persons Unknown",
        "Doe, Inc.",
      )
    )
  )
  expect not is_placeholder(
    key(each("Samuel Doe", "John", "All Other Persons", "12", "Doe 3M", "Doer", "The"))
  )
}
