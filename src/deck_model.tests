// README.md's rules for turns and decks, for one type of case. It shares no code with the server,
// and goes only by the draws that the day's lists show.
import codec
import json { Json }
import sha256

pub data Draw { case: Int, barred: Set<Text>, skipped: List<Text>, judge: Text }
pub Draw is Json

// `commitment` is what was shown while the deck was open, if anyone looked.
pub data Pack {
  shares: Map<Text, Int>,
  counts: Map<Text, Int>,
  draws: List<Draw> = [],
  commitment: Text? = none,
}

// Deck n is `decks[n - 1]`, and the last one is open.
pub data Shoe { owed: Map<Text, Int> = Map(), decks: List<Pack> = [] }

pub fn Shoe.add_turns(edit self, judge: Str, turns: Int) { @owed.get_or_insert(judge, 0) += turns }

fn Pack.cards_left(self, judge: Text) -> Int {
  @counts[judge] - @draws.sum(draw => (draw.skipped + [draw.judge]).count(card => card == judge))
}

fn Pack.must_end(self, shares: Map<Text, Int>, barred: Set<Text>) -> Bool {
  if @shares != shares { return true }

  judges = shares.keys()
  is_last_quarter = 4 * judges.sum(judge => @cards_left(judge)) <= @counts.values().sum()
  allowed = judges.filter(judge => not barred.has(judge))
  is_last_quarter or allowed.count(judge => @cards_left(judge) > 0) < min(allowed.size, 2)
}

fn Shoe.start_deck(edit self, shares: Map<Text, Int>, barred: Set<Text>) {
  judges = shares.keys()
  for judge in judges { @add_turns(judge, 0) }

  left = judges.sum(judge => max(0, min(@owed[judge], 3 * shares[judge] / 2)))
  if 4 * left <= 3 * shares.values().sum() {
    for judge, share in shares { @add_turns(judge, share) }
  }

  var counted = copy @owed
  eligible = judges.filter(judge => not barred.has(judge))
  if eligible.all(judge => @owed[judge] < shares[judge]) {
    while eligible.any(judge => counted[judge] < 0) {
      for judge in eligible { counted[judge] += shares[judge] }
    }
  }

  var counts = Map<Text, Int>()
  for judge, share in shares {
    counts[judge] = max(share / 2, min(counted[judge], 2 * share))
  }

  @decks.push(Pack { shares, counts })
}

// Returns the number of the deck that the draw has to have come from. Only the judge who got the
// case loses a turn, whoever was skipped.
pub fn Shoe.record(edit self, draw: Draw, shares: Map<Text, Int>) -> Int {
  if @decks.last()?.must_end(shares, draw.barred) != false { @start_deck(shares, draw.barred) }

  @decks[@decks.size - 1].draws.push(draw)
  @add_turns(draw.judge, -1)
  @decks.size
}

pub data Replay {
  commitment: Text,
  seed: Text,
  counts: Map<Text, Int>,
  cards: List<Text>,
  draws: List<Draw>,
  matches: Bool,
}

pub Replay is Json

fn hash(text: Str) -> Text { codec.hex(sha256.sha256(text)) }

// Does what README.md tells an auditor to.
pub fn Pack.check_replay(self, replay: Replay) {
  expect replay.counts == @counts and replay.draws == @draws and replay.matches

  var numbered = List<(Text, Text)>()
  for judge, count in @counts {
    for number in 1..=count {
      numbered.push((hash("{replay.seed} {judge} {number}"), judge))
    }
  }

  cards = numbered.sorted().map(card => card.1)
  expect replay.cards == cards and replay.commitment == hash("{replay.seed} {cards.join(" ")}")
  expect @commitment is none or @commitment == replay.commitment

  var left = cards[..]
  for draw in @draws {
    at = left.find_where(card => not draw.barred.has(card)) else panic("a draw has a card")
    expect left[..at] == draw.skipped and left[at] == draw.judge
    left = left[at + 1..]
  }
}
