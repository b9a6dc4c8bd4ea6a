// One shuffled deck of judges' cards. Its seed and its undealt cards are private to this module,
// and only leave it in a FinishedDeck.
import codec
import json { Json }
import sha256
import server/store

// `barred` is the deck's judges who weren't eligible for the case, and `skipped` their cards that
// came up before `judge`'s.
pub data Draw { case: Int, barred: Set<Text>, skipped: List<Text>, judge: Text }
pub Draw is Json

// `commitment` is a hash of the seed and the cards. It's shown from the start, so that an auditor
// can tell if either was swapped later.
pub type Deck {
  pub readonly number: Int,
  pub readonly commitment: Text,
  seed: Text,
  counts: Map<Text, Size>,
  undealt: List<Text>,
  draws: List<Draw> = [],
}

pub Deck is store.Row

// `counts` says how many cards each judge has.
pub fn Deck.new(number: Int, seed: Str, take counts: Map<Text, Size>) -> Deck {
  claim every judge: Text { result.cards_left(judge) == (counts.get(judge) else 0) }
  claim result.has_seed(seed) and result.cards() == shuffled(seed, counts)

  cards = shuffled(seed, counts)
  Deck { number, commitment: commit_to(seed, cards), seed, counts, undealt: cards }
}

pub spec fn Deck.cards(self) -> [Text] { @undealt }
pub spec fn Deck.cards_left(self, judge: Text) -> Int { @undealt.count_of(judge) }
pub spec fn Deck.has_seed(self, seed: Str) -> Bool { @seed == seed }
pub spec fn Deck.record(self) -> [Draw] { @draws }

// A judge's cards are numbered from 1, and the deck is in the order of the hashes of "SEED JUDGE
// NUMBER". That takes no special software to check, and can't be guessed from the cards so far.
pub fn shuffled(seed: Str, counts: Map<Text, Size>) -> List<Text> {
  claim every judge: Text { result.count_of(judge) == (counts.get(judge) else 0) }

  var cards = List<Card>()
  for judge, count in counts {
    invariant every other: Text {
      cards.count(card => card.judge == other)
        == if _rest.has(other) { 0 } else { counts.get(other) else 0 }
    }

    cards.append(List.filled_by(count, at => Card {
      judge,
      place: hash("{seed} {judge} {at + 1}"),
    }))
  }

  cards.sort_by(card => card.place[..])
  cards.map(card => card.judge)
}

data Card { judge: Text, place: Text }

fn commit_to(seed: Str, cards: [Text]) -> Text { hash("{seed} {cards.join(" ")}") }

fn hash(text: Str) -> Text { codec.hex(sha256.sha256(text)) }

// Someone who counts the cards knows which are left, so the last quarter of a deck isn't used.
pub fn Deck.is_spent(self) -> Bool { @undealt.size * 4 <= @counts.values().sum() }

// Returns whether a draw could go to at least `wanted` different judges, which is 1 or 2.
pub fn Deck.can_reach(self, wanted: Int, barred: Set<Text>) -> Bool {
  first = @undealt.first_where(card => not barred.has(card)) else return false
  wanted == 1 or @undealt.any(card => card != first and not barred.has(card))
}

// Turns cards over until one is for a judge who isn't barred.
pub fn Deck.draw(edit self, case: Int, barred: Set<Text>) -> Draw {
  claim not barred.has(result.judge)
  claim every card in result.skipped { barred.has(card) }
  claim (old self).cards() == result.skipped + [result.judge] + @cards()

  at = @undealt.find_where(card => not barred.has(card)) else panic("the deck can reach a judge")
  drawn = Draw { case, barred, skipped: @undealt[..at], judge: @undealt[at] }
  @undealt.remove_range(0, at + 1)
  @draws.push(drawn)
  drawn
}

// A deck that will never be dealt from again, so all of it can be shown.
pub data FinishedDeck {
  number: Int,
  commitment: Text,
  seed: Text,
  counts: Map<Text, Size>,
  draws: List<Draw>,
}

pub fn Deck.finish(take self) -> FinishedDeck {
  Deck { number, commitment, seed, counts, draws, .. } = take self
  FinishedDeck { number, commitment, seed, counts, draws }
}

// Shuffles and deals the deck again, and returns whether it all comes out as it was recorded.
pub fn FinishedDeck.replays(self) -> Bool {
  var again = Deck(@number, @seed, @counts)
  for recorded in @draws {
    if not again.can_reach(1, recorded.barred) { return false }
    if again.draw(recorded.case, recorded.barred) != recorded { return false }
  }

  again.commitment == @commitment
}
