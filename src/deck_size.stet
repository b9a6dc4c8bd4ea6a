// How many cards each judge gets in a new deck. `replace_deck` asks three things:
// 1. Are the turns running out? If so, every judge is given a round of them (`needs_round`).
// 2. Are all who can hear its first case short of turns? If so, it overlooks how far they've got
//    ahead together (`rounds_ahead`).
// 3. How many turns is each judge then owed? They get a card for each, within limits
//    (`card_counts`).
part of dealer

// Decks are often finished early. If each brought a new round, the turns that are owed would pile
// up, until every judge had their most cards and none could catch up with another. So they would if
// a few judges who are always short of turns could call for one.
fn Dealer.needs_round(self, shares: Map<Text, Share>) -> Bool {
  // Each judge only counts up to a share and a half, so that a few who can't use their turns don't
  // hold a round back.
  turns_left = shares.map((judge, share) => @owed(judge).clamp(0, share + share / 2)).sum()
  round_size = shares.map((_, share) => Int(share)).sum()

  // A deck's last quarter isn't dealt, so one that's the size of a round uses three quarters of it.
  // While more turns than that are left, they're enough for another deck.
  4 * turns_left <= 3 * round_size
}

// Judges who take the cases that nobody else can may all get ahead of their turns. Each would then
// have their fewest cards, and none could catch up with another. So this returns how many rounds
// the furthest of those who aren't barred is ahead, or 0 if any of them is still owed a whole
// share.
fn Dealer.rounds_ahead(self, shares: Map<Text, Share>, barred: Set<Text>) -> Int {
  claim result >= 0

  var rounds = 0
  for judge, share in shares {
    if barred.has(judge) { continue }
    if @owed(judge) >= share { return 0 }
    rounds = max(rounds, -@owed(judge).floor_div(share))
  }

  rounds
}

// The judges who aren't barred are counted as if they'd had `overlooked_rounds` more, though their
// turns don't change. Each judge gets at least half their share, so that nobody can be ruled out,
// and at most twice, so that a flood of sham filings can't stack a deck.
fn Dealer.card_counts(
  self,
  shares: Map<Text, Share>,
  barred: Set<Text>,
  overlooked_rounds: Int,
) -> Map<Text, Size> {
  claim every judge, _ in result { shares.has(judge) }
  claim every judge, share in shares {
    overlooked = if barred.has(judge) { 0 } else { overlooked_rounds * share }
    result.get(judge) is some(count)
      and count == max(share / 2, min(@owed(judge) + overlooked, 2 * share))
  }

  var counts = Map<Text, Size>()
  for judge, share in shares {
    overlooked = if barred.has(judge) { 0 } else { overlooked_rounds * share }
    counts[judge] = (@owed(judge) + overlooked).clamp(share / 2, 2 * share)
  }

  counts
}
