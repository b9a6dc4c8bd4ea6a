// Deals one type of case, from deck after deck, and keeps count of the turns that each judge is
// owed. A judge's count only goes down when they get a case. So a card that's skipped, or left in
// a finished deck, is still owed, and goes into the next deck.
part deck_size

import server/store
import ./deck { Deck, Draw, FinishedDeck }

// How many turns a judge is given in each round.
pub type Share = Int where 2 <= it <= 8

// `shares` is what the deck was made for. A count in `turns` is below 0 if its judge is ahead.
pub type Dealer {
  turns: Map<Text, Int> = Map(),
  shares: Map<Text, Share> = Map(),
  deck: Deck? = none,
}
  claim if @deck is some(current) {
    every card in current.cards() { @shares.has(card) }
  }

pub Dealer is store.Row

pub fn Dealer.new() -> Dealer { Dealer {} }

// This is private, since it tells which cards are left in the deck.
fn Dealer.owed(self, judge: Str) -> Int { @turns.get(judge) else 0 }

// A claim may read the turns, since it never runs.
pub spec fn Dealer.turns_owed(self, judge: Text) -> Int { @owed(judge) }

pub fn Dealer.decks_started(self) -> Int { @deck?.number else 0 }

// Counts a case against a judge's turns, whether it was drawn or followed an earlier one.
pub fn Dealer.charge(edit self, judge: Str) {
  claim every each: Text { @owed(each) == (old self).owed(each) - Int(each == judge) }

  @turns.get_or_insert(judge, 0) -= 1
}

// Gives back the turn that a case took, once it's withdrawn or its judge is recused.
pub fn Dealer.refund(edit self, judge: Str, cases: Size = 1) {
  claim every each: Text {
    @owed(each) == (old self).owed(each) + if each == judge { cases } else { 0 }
  }

  @turns.get_or_insert(judge, 0) += cases
}

// Whether the turns have moved since `before` only by one for each case that a judge has gained or
// lost, and by whole rounds that came with new decks.
pub fn Dealer.accounts_for(self, before: Dealer, gained: Map<Text, Int>) -> Bool {
  judges = Set.of(@turns.keys() + before.turns.keys() + @shares.keys() + gained.keys())
  for rounds in 0..=@decks_started() - before.decks_started() {
    adds_up = judges.all(judge => {
      given = rounds * (@shares.get(judge) else 0)
      @owed(judge) == before.owed(judge) + given - (gained.get(judge) else 0)
    })

    if adds_up { return true }
  }

  false
}

spec fn Dealer.is_ahead_of(self, earlier: Dealer) -> Bool {
  @decks_started() > earlier.decks_started()
}

pub spec fn Dealer.record(self) -> [Draw] {
  if @deck is some(current) { current.record() } else { [] }
}

// All that may be shown of the deck that's in use.
pub data OpenDeck { number: Int, commitment: Text }

// Whether both have a deck, with the same number and commitment. All else may differ.
pub spec fn Dealer.looks_like(self, other: Dealer) -> Bool {
  @deck is some(ours)
    and other.deck is some(theirs)
    and ours.number == theirs.number
    and ours.commitment == theirs.commitment
}

pub fn Dealer.open_deck(self) -> OpenDeck? {
  @deck.map(it => OpenDeck { number: it.number, commitment: it.commitment })
}

// `deck` is the number of the deck that was drawn from, and `finished` the one that it replaced.
pub data Dealt { deck: Int, draw: Draw, finished: FinishedDeck? }

// Draws a judge for a case. `shares` has the judges who take new cases, and `barred` those of them
// who aren't eligible for this one. `fresh_seed` is used if a new deck is needed.
pub fn Dealer.deal(
  edit self,
  case: Int,
  shares: Map<Text, Share>,
  barred: Set<Text>,
  fresh_seed: Str,
) -> Dealt? {
  claim (result is none) == every judge, _ in shares { barred.has(judge) }
  claim if result is some(dealt) {
    shares.has(dealt.draw.judge) and not barred.has(dealt.draw.judge)
  }

  // The judge who gets the case loses just one turn, and nobody else loses any. Turns are only
  // gained in a round, which comes with a new deck and gives everyone their share.
  claim every each: Text {
    @owed(each)
      == (old self).owed(each)
        - Int(result is some(dealt) and dealt.draw.judge == each)
        + if @is_ahead_of(old self) and (old self).needs_round(shares) {
          shares.get(each) else 0
        } else {
          0
        }
  }

  // The draw is added to the record of the deck that it came from.
  claim if result is some(dealt) {
    (dealt.draw.case, dealt.deck) == (case, @decks_started())
      and identical(dealt.draw.barred, barred)
      and identical(
        @record(),
        if @is_ahead_of(old self) { [dealt.draw] } else { (old self).record() + [dealt.draw] },
      )
  }

  // A deck is given out, with all of its record, just when another takes its place.
  claim @decks_started() - (old self).decks_started() is 0 | 1
  claim (result?.finished is not none) == (@is_ahead_of(old self) and (old @deck) is not none)
  claim if result?.finished is some(done) {
    done.number == (old self).decks_started() and identical(done.draws, (old self).record())
  }

  // A new deck is shuffled by the seed that's passed in.
  claim if @is_ahead_of(old self) { @deck is some(fresh) and fresh.has_seed(fresh_seed) }

  // If two judges could take the case, the deck held a card for a second one.
  claim if result is some(dealt) and shares.count((judge, _) => not barred.has(judge)) >= 2 {
    @deck is some(left)
      and any card in left.cards() { card != dealt.draw.judge and not barred.has(card) }
  }

  choices = min(shares.count((judge, _) => not barred.has(judge)), 2)
  if choices == 0 { return none }

  // Going on with a deck that had one possible answer would let a card counter pick the judge.
  is_usable = @deck is some(current)
    and @shares == shares
    and not current.is_spent()
    and current.can_reach(choices, barred)
  finished: FinishedDeck? = if is_usable { none } else { @replace_deck(shares, barred, fresh_seed) }

  edit in_use = @deck else panic("there's a deck by now")

  // A new deck has a card for every judge, so it can reach as many as an old one had to.
  prove is_usable or every judge, _ in shares { in_use.cards().has(judge) }
  prove in_use.can_reach(choices, barred)

  dealt = Dealt { deck: in_use.number, draw: in_use.draw(case, barred), finished }
  @charge(dealt.draw.judge)
  dealt
}

fn Dealer.replace_deck(
  edit self,
  shares: Map<Text, Share>,
  barred: Set<Text>,
  seed: Str,
) -> FinishedDeck? {
  // Either everyone gets their share of new turns, or nobody does.
  claim every each: Text {
    @owed(each)
      == (old self).owed(each)
        + if (old self).needs_round(shares) { shares.get(each) else 0 } else { 0 }
  }

  claim @shares == shares

  // Each judge who takes cases has a card for every turn that they're owed, from half to twice
  // their share.
  claim @deck is some(fresh) and every judge, share in shares {
    max(share / 2, min(@owed(judge), 2 * share)) <= fresh.cards_left(judge) <= 2 * share
  }

  if @needs_round(shares) { @add_round(shares) }
  counts = @card_counts(shares, barred, @rounds_ahead(shares, barred))
  next = Deck(@decks_started() + 1, seed, counts)
  previous = replace(edit @deck, next)
  @shares = shares
  (try previous).finish()
}

fn Dealer.add_round(edit self, shares: Map<Text, Share>) {
  claim every each: Text {
    @owed(each) == (old self).owed(each) + (shares.get(each) else 0)
  }

  for judge, share in shares { @turns.get_or_insert(judge, 0) += share }
}
