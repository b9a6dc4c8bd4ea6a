// Typing a name another way, as README.md allows, never hides a conflict or a refiling.
import unicode
import server/scenarios
import ./captions { Caption }
import ./cases { Filing }
import ./formal_parties { FormalParties }
import ./judges { Judge }
import ./names
import ./parties { Parties }
import ./samples
import ./scenes { open_court, open_court_with_counsel, pass_a_day, with_server }

with scenarios

table Word | plain: Str | accented: Str {
  o        | "O"        | "Ø"
  l        | "L"        | "Ł"
  c        | "C"        | "Ç"
  co       | "Co"       | "Cô"
  ltd      | "Ltd"      | "Ltđ"
  wal      | "Wal"      | "Wał"
  mart     | "Mart"     | "Mårt"
  yildiz   | "Yildiz"   | "Yıldız"
  ten      | "10"       | "１０"
}

const marks: List<Text> = [
  ".", "'", "’", "‘", "´", "`", "-", "–", ",", "&", "/", "+", "(", "!", "®", "™", "℠",
]

// How one typist writes a word, and which of the marks comes after it.
data Typing { has_accents: Bool, is_capitals: Bool, mark: u8? }

data Piece { word: Word, ends_in_space: Bool, first: Typing, second: Typing }

// `unmarked` is what goes after a word that has no mark.
fn Piece.typed(self, how: Typing, unmarked: Str) -> Text {
  word = if how.has_accents { @word.accented } else { @word.plain }
  mark = if how.mark is some(choice) { marks[Int(choice) % marks.size][..] } else { unmarked }
  space = if @ends_in_space { " " } else { "" }
  "{if how.is_capitals { unicode.upper(word) } else { copy word }}{mark}{space}"
}

type Pieces = List<Piece> where 1 <= it.size <= 8

fn against(defendant: Text) -> Filing { samples.filing(["Ann"], [defendant]) }

fn expect_one_party(first: Text, second: Text) {
  expect not Judge("A", :full, [first]).is_eligible(against(second).involved())
  expect Caption(against(first), Frozen.of(FormalParties {}))
    .shares_a_dispute(Parties(against(second)), is_withdrawn: false)
}

test "any of a name's marks can be changed to another, or to a space" (pieces: Pieces) {
  expect_one_party(
    pieces.map(it => it.typed(it.first, " ")).join(""),
    pieces.map(it => it.typed(it.second, " ")).join(""),
  )
}

test "any of a name's marks can be left out, and its words reordered" (pieces: Pieces) {
  second = pieces.map(it => it.typed(it.second, "")).join("")
  expect_one_party(
    pieces.map(it => it.typed(it.first, "")).join(""),
    second.words().list().reversed().join(" "),
  )
}

table Initials | letters: Str {
  two          | "JR"
  three        | "USA"
  filler       | "LLC"
  four         | "PLLC"
  accented     | "ÉŁ"
}

// Most of these begin or end with what could be taken for another initial.
const neighbors: List<Text> = [
  "Ewing", "O'Neil", "O Neil", "D`Arcy", "Macy’s", "A's", "Plan B", "X", "T-Mobile", "AT&T",
  "Wal-Mart", "Lot 1",
]

data Lettered {
  initials: Initials,
  has_periods: Bool,
  neighbor: u8,
  is_first: Bool,
  has_comma: Bool,
}

// Each bit of `spaces` says whether there's one after that initial. Without periods the first bit
// speaks for all, since the "SA" of "U SA" would be a word.
fn Lettered.typed(self, spaces: u8) -> Text {
  var initials = ""
  for at, letter in @initials.letters.char_list() {
    initials.push_char(letter)
    if @has_periods { initials.push('.') }
    bit = if @has_periods { at } else { 0 }
    if (spaces >> bit) & 1 == 1 { initials.push(' ') }
  }

  (neighbor, gap) =
    (neighbors[Int(@neighbor) % neighbors.size], if @has_comma { ", " } else { " " })
  if @is_first { "{initials.trim()}{gap}{neighbor}" } else { "{neighbor}{gap}{initials.trim()}" }
}

// Conflicts, refilings and lookups all go by these keys.
test "with spaces between any of its initials, a name matches all that it did" (
  name: Lettered,
  spaces: u8,
) {
  expect Set.of(names.keys_of(name.typed(spaces))).has_all(Set.of(names.keys_of(name.typed(0))))
  expect_one_party(name.typed(0), name.typed(spaces))
}

type Phrases = List<(Lettered, u8)> where 1 <= it.size <= 8

test "a name can have any number of spaced initials, if they have periods" (phrases: Phrases) {
  spaced = phrases.map(((phrase, spaces)) => Lettered { ..phrase, has_periods: true }.typed(spaces))
  unspaced = phrases.map(((phrase, _)) => phrase.typed(0))
  expect_one_party(spaced.join(", "), unspaced.reversed().join(", "))
}

// Judge a has the first case of each pair, and the same name is a conflict of judge b's.
fn expect_matched(pairs: [(Str, Str)]) {
  with_server(() => {
    court = open_court(["a"])
    court.set_judge("b", "full", pairs.map(pair => pair.0))
    for at, (first, _) in pairs { _ = court.file("Firm {at} v {first}") }

    pass_a_day()
    for at, (_, retyped) in pairs {
      court.withdraw(at + 1)
      _ = court.file("Firm {at} v {retyped}")
    }

    pass_a_day()
    for original in 1..=pairs.size {
      expect court.conflicted_in(pairs.size + original) == ["b"]
      expect court.outcome_of(pairs.size + original) == "refiled {original}"
    }
  })
}

test "typing a name without its accents doesn't hide a conflict or a refiling" {
  expect_matched([
    ("Đặng Văn Đức", "Dang Van Duc"),
    ("Søren Møller", "Soren Moller"),
    ("Lukasz Walesa", "Łukasz Wałęsa"),
    ("Ali Yıldız", "ALI YILDIZ"),
    ("Keʻala", "Keala"),
    ("مُحَمَّد", "محمد"),
  ])
}

test "typing a name with other punctuation doesn't hide a conflict or a refiling" {
  expect_matched([
    ("J.R. Ewing", "Ewing, J. R."),
    ("Wal-Mart Stores", "Walmart Stores"),
    ("ATT", "AT&T"),
    ("Sean O'Neil", "Sean O Neil"),
    ("Mary A. Smith", "Mary A.Smith"),
    ("Acme", "Acme Co.Ltd."),
    ("Zed LLC", "Zed, L. L. C."),
    ("D´Arcy", "Darcy"),
  ])
}

// "Wal Mart" and "Walmart" don't match each other, but each matches "Wal-Mart".
test "a case's own punctuation counts, though an earlier one had the same parties" {
  with_server(() => {
    court = open_court_with_counsel()
    for caption in ["Ann v Wal Mart", "Ann v Wal-Mart"] { _ = court.file_for("a", caption) }

    wanted = court.file_for("b", "Flo v Hal")
    pass_a_day()
    for number in 1..=2 { court.withdraw(number) }

    (steered, again) = (court.file_related("Flo v Walmart", wanted), court.file("Ann v Walmart"))
    pass_a_day()
    expect (court.outcome_of(steered), court.outcome_of(again)) == ("referred [3]", "refiled 2")
  })
}

test "a refiling whose words are joined has the same dispute, and not the same parties" {
  (retyped, outcome) =
    each(("Wal-Mart", "refiled 1"), ("Wal Mart", "refiled 1"), ("Walmart", "referred [1,2]"))
  with_server(() => {
    court = open_court_with_counsel()
    _ = court.file_for("a", "Al v Wal-Mart")
    _ = court.file_for("b", "Al v Wal-Mart & Bo")
    pass_a_day()
    court.withdraw(1)
    _ = court.file("Al v {retyped}")
    pass_a_day()
    expect court.outcome_of(3) == outcome
    if retyped == "Walmart" { expect court.reason_for(3) == "several_earlier_judges" }
  })
}

// Returns whether the only judge's conflict bars them from a case against the defendant. A lookup
// has to agree.
fn is_a_conflict(conflict: Str, defendant: Str) -> Bool {
  var is_barred = false
  with_server(() => {
    court = open_court([])
    court.set_judge("a", "full", [conflict])
    _ = court.file("Ann Lee v {defendant}")
    pass_a_day()
    is_barred = court.registrar.get("/referrals").contains("no_eligible_judge")
    expect court.look_up(conflict).has(1) == is_barred
  })

  is_barred
}

test "spacing a name's initials doesn't hide a conflict, or a lookup's cases" {
  (one, other) = each(
    ("J.R. O'Neil", "O'Neil, J. R."),
    ("JR O'Neil", "J. R. O'Neil"),
    ("J.R. D'Arcy", "D'Arcy, J. R."),
    ("TJ O'Brien", "T. J. O'Brien"),
    ("Macy's", "Macy's, L. L. C."),
    ("Plan B", "Plan B, L. L. C."),
  )
  expect is_a_conflict(one, other) and is_a_conflict(other, one)
}

test "other initials, or none, still make another name" {
  (one, other) = each(
    ("J.R. O'Neil", "R.J. O'Neil"),
    ("J.R. O'Neil", "R. J. O'Neil"),
    ("J. R. O'Neil", "O'Neil"),
    ("Plan C", "Plan D, L. L. C."),
  )
  expect not is_a_conflict(one, other) and not is_a_conflict(other, one)
}

test "spacing a name's initials doesn't hide a refiling" {
  expect_matched([("J.R. O'Neil", "O'Neil, J. R."), ("Macy's", "Macy's, L. L. C.")])
}

test "a trademark sign doesn't hide a conflict or a lookup's cases, but the letters TM are a word" {
  with_server(() => {
    court = open_court(["c"])
    court.set_judge("a", "full", ["Acme"])
    court.set_judge("b", "full", ["Acme℠"])
    for caption in ["Ann v Acme™", "Bo v Acme TM"] { _ = court.file(caption) }

    pass_a_day()
    expect court.conflicted_in(1) == ["a", "b"]
    expect court.outcome_of(1) == "drawn" and court.judge_of(1) == "c"
    expect court.conflicted_in(2) == []
    expect court.look_up("Acme®") == [1]
  })
}

test "a trademark sign doesn't hide a refiling" {
  expect_matched([("Acme", "Acme™"), ("Zed℠", "Zed")])
}
