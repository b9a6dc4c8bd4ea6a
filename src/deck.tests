fn sample_counts() -> Map<Text, Size> { Map.of_pairs([("a", 3), ("b", 2), ("c", 3)]) }

fn barring(judges: [Text]) -> Set<Text> { Set.of(judges) }

// The answers were worked out with Python's hashlib. Old decks can't be replayed if they change.
test "the shuffle and the commitment follow the published recipe" {
  deck = Deck(1, "seed", sample_counts())
  expect deck.undealt.join("") == "accabacb"
  expect deck.commitment == "cb1289188002a7a1a433251614b07236c275c669696af80ab8d6a89035ac3a78"
}

test "a draw skips the cards of barred judges" {
  var deck = Deck(1, "seed", sample_counts())
  drawn = deck.draw(7, barring(["a", "c"]))
  expect drawn.skipped.join("") == "acca" and drawn.judge == "b"
  expect deck.draw(8, barring([])).judge == "a"
  expect deck.finish().draws.map(draw => draw.case) == [7, 8]
}

test "a deck is spent when a quarter of it is left" {
  var deck = Deck(1, "seed", sample_counts())
  for case in 0..6 {
    expect not deck.is_spent()
    _ = deck.draw(case, barring([]))
  }

  expect deck.is_spent()
}

test "a deck knows how many judges a draw could reach" {
  deck = Deck(1, "seed", sample_counts())
  expect deck.can_reach(2, barring(["a"]))
  expect deck.can_reach(1, barring(["a", "b"])) and not deck.can_reach(2, barring(["a", "b"]))
  expect not deck.can_reach(1, barring(["a", "b", "c"]))
}

test "a card is as likely to be in one place as another" {
  var places = List.filled(8, 0)
  for seed in 0..4_000 {
    for at, card in shuffled("{seed}", sample_counts()) {
      if card == "b" { places[at] += 1 }
    }
  }

  // Each should be about 1,000, with a standard deviation of 27.
  expect places.all(count => 900 < count < 1_100)
}

test "a replay notices a record that's been tampered with" {
  var deck = Deck(1, "seed", sample_counts())
  _ = deck.draw(1, barring(["a"]))
  _ = deck.draw(2, barring([]))
  var finished = deck.finish()
  expect finished.replays()

  match each(0..5) {
    0 => finished.seed = "another"
    1 => finished.counts["b"] += 1
    2 => finished.draws[1].judge = "b"
    3 => finished.draws[0].barred = barring(["a", "b", "c"])
    else => finished.draws.swap(0, 1)
  }

  expect not finished.replays()
}

// Puts this judge's undealt cards on top, and changes the seed. The commitment stays as it was.
pub fn stack(edit deck: Deck, judge: Str) {
  deck.undealt.sort_by(card => card != judge)
  deck.seed = "stacked for {judge}"
}

pub fn peek(deck: Deck) -> Text { deck.undealt.join(" ") }
