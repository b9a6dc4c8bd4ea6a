// A name that's typed another way, as README.md allows, goes through the whole server.
import server/scenarios
import ./scenes { open_court, pass_a_day, with_server }

with scenarios

// Judge a has the first case of each pair, and the same name is a conflict of judge b's.
fn expect_matched(pairs: [(Str, Str)]) {
  with_server(() => {
    court = open_court(["a"])
    court.set_judge("b", "full", pairs.map(pair => pair.0))
    for at, (first, _) in pairs { _ = court.file("Firm {at} v {first}") }

    pass_a_day()
    for at, (_, retyped) in pairs {
      court.withdraw(at + 1)
      _ = court.file("Firm {at} v {retyped}")
    }

    pass_a_day()
    list = court.registrar.get("/lists/2027-03-02")
    for at in 0..pairs.size {
      expect list.json_at("items.{at}.conflicted") == `["b"]`
      expect court.outcome_of(pairs.size + at + 1) == "refiled {at + 1}"
    }
  })
}

test "typing a name without its accents doesn't hide a conflict or a refiling" {
  expect_matched([
    ("Đặng Văn Đức", "Dang Van Duc"),
    ("Søren Møller", "Soren Moller"),
    ("Lukasz Walesa", "Łukasz Wałęsa"),
    ("Ali Yıldız", "ALI YILDIZ"),
    ("Keʻala", "Keala"),
    ("مُحَمَّد", "محمد"),
  ])
}

test "typing a name with other punctuation doesn't hide a conflict or a refiling" {
  expect_matched([
    ("J.R. Ewing", "Ewing, J. R."),
    ("Wal-Mart Stores", "Walmart Stores"),
    ("ATT", "AT&T"),
    ("Sean O'Neil", "Sean O Neil"),
    ("Mary A. Smith", "Mary A.Smith"),
    ("Acme", "Acme Co.Ltd."),
    ("Zed LLC", "Zed, L. L. C."),
    ("D´Arcy", "Darcy"),
  ])
}
