fn bench(shares: [(Text, Share)]) -> Map<Text, Share> { Map.of_pairs(shares) }

// Deals cases until the dealer has done `count`, and returns what it dealt.
fn deal_many(
  edit dealer: Dealer,
  count: Int,
  shares: Map<Text, Share>,
  barred: [Text],
  seed: Str,
) -> List<Dealt> {
  var all = List<Dealt>()
  for case in 0..count {
    all.push(
      dealer.deal(case, shares, Set.of(barred), "{seed} {case}") else panic("someone can take it")
    )
  }

  all
}

fn cases_of(judge: Str, all: [Dealt]) -> Int { all.count(dealt => dealt.draw.judge == judge) }

test "the first deck has fewer cards for judges on reduced duty" {
  var dealer = Dealer()
  all = deal_many(edit dealer, 20, bench([("a", 8), ("b", 4), ("c", 2)]), [], "seed")
  first = all.filter_map(dealt => dealt.finished)[0]
  expect first.number == 1 and first.counts == Map.of_pairs([("a", Size(8)), ("b", 4), ("c", 2)])
}

// A draw with no memory would often be off by 25 or more.
test "workloads follow the judges' shares" {
  var dealer = Dealer()
  all = deal_many(edit dealer, 2_800, bench([("a", 8), ("b", 4), ("c", 2)]), [], "{each(0..5)}")
  expect (cases_of("a", all) - 1_600).abs() <= 8
  expect (cases_of("b", all) - 800).abs() <= 8
  expect (cases_of("c", all) - 400).abs() <= 8
}

test "a judge who was skipped catches up afterward" {
  (shares, seed) = (bench([("a", 8), ("b", 8), ("c", 8)]), "{each(0..5)}")
  var dealer = Dealer()
  conflicted = deal_many(edit dealer, 100, shares, ["a"], seed)
  expect cases_of("a", conflicted) == 0 and conflicted.any(dealt => dealt.draw.skipped.has("a"))

  later = deal_many(edit dealer, 500, shares, [], "later {seed}")
  expect (cases_of("a", later) - 200).abs() <= 8
}

test "a judge who followed many related cases gets fewer from the draw" {
  var dealer = Dealer()
  for _ in 0..60 { dealer.charge("a") }
  all = deal_many(edit dealer, 540, bench([("a", 8), ("b", 8), ("c", 8)]), [], "{each(0..5)}")
  expect (60 + cases_of("a", all) - 200).abs() <= 8
}

// Deals cases 1 to `count`, and returns how many each judge got. Every finished deck has to replay.
fn workloads(
  edit dealer: Dealer,
  count: Int,
  shares: Map<Text, Share>,
  seed: Str,
  barred_from: fn(Int) -> List<Text>,
) -> Map<Text, Int> {
  var got = Map.of(shares.keys(), judge => (judge, 0))
  for case in 1..=count {
    dealt = dealer.deal(case, shares, Set.of(barred_from(case)), "{seed} {case}")
      else panic("someone can take it")
    expect dealt.finished?.replays() != false
    got.increment(dealt.draw.judge)
  }

  got
}

fn spread(got: Map<Text, Int>, peers: [Text]) -> Int {
  counts = peers.map(judge => got[judge]).sorted()
  counts[counts.size - 1] - counts[0]
}

const mixed_duties: List<(Text, Share)> = [
  ("a", 2),
  ("b", 2),
  ("c", 8),
  ("d", 8),
  ("e", 8),
  ("f", 8),
]

const on_full_duty: List<Text> = ["c", "d", "e", "f"]

test "a skipped judge catches up, though some cases can only go to judges on quarter duty" {
  var dealer = Dealer()
  got = workloads(edit dealer, 4_000, bench(mixed_duties), "{each(0..3)}", case => {
    if case % 10 == 1 { on_full_duty } else if case % 5 == 0 { ["c"] } else { [] }
  })

  expect spread(got, on_full_duty) <= 100
}

test "a judge who's added after such cases gets as many as their peers" {
  var dealer = Dealer(), shares = bench(mixed_duties)
  _ = workloads(edit dealer, 4_000, shares, "seed", case => {
    if case % 10 == 1 { on_full_duty } else { [] }
  })

  shares["g"] = 8
  expect spread(workloads(edit dealer, 4_000, shares, "later", _ => []), on_full_duty + ["g"])
    <= 100
}

// An earlier build left these turns after 4,000 such cases, with c about 260 cases behind.
test "turns that had piled up are all used, and the judge who was behind then catches up" {
  var dealer = Dealer()
  piled: List<(Text, Size)> = [("c", 757), ("d", 500), ("e", 492), ("f", 476)]
  for (judge, turns) in piled { dealer.refund(judge, turns) }

  var got = workloads(edit dealer, 6_000, bench(mixed_duties), "seed", _ => [])
  for (judge, turns) in piled { got[judge] -= turns }

  expect got["c"] >= 0 and spread(got, on_full_duty) <= 16
}

// Judges who have the same duty.
fn peers(prefix: Str, count: Size, share: Share) -> List<(Text, Share)> {
  List.filled_by(count, at => ("{prefix} {at}", share))
}

// The first judge of each group is skipped in every seventh case.
test "peers stay level, whatever part of the cases can only go to the busy ones" {
  set_time_limit(120s)
  busy = peers("busy", each(2, 3), each(2, 4, 8))
  rest = peers("rest", each(2, 3, 5), each(2, 6, 8))
  period = each(2, 5, 10, 30)
  (busy_ids, rest_ids) = (bench(busy).keys(), bench(rest).keys())
  var dealer = Dealer(), shares = bench(busy + rest)
  got = workloads(edit dealer, 3_000, shares, "seed", case => {
    skipped: List<Text> = if case % 7 == 0 { ["busy 0", "rest 0"] } else { [] }
    if case % period == 1 { skipped + rest_ids } else { skipped }
  })

  expect spread(got, busy_ids) <= 40

  // README.md promises no more than that if the busy ones have over a third of the shares.
  if 2 * busy.size * busy[0].1 > rest.size * rest[0].1 { return }
  expect spread(got, rest_ids) <= 40

  shares["new"] = shares["rest 0"]
  later = workloads(edit dealer, 1_000, shares, "later", _ => [])
  expect spread(later, rest_ids + ["new"]) <= 40
}

test "a change of duty starts a new deck at once" {
  var dealer = Dealer()
  _ = deal_many(edit dealer, 1, bench([("a", 8), ("b", 8), ("c", 8)]), [], "seed")
  all = deal_many(edit dealer, 50, bench([("b", 8), ("d", 8)]), [], "next")
  expect all[0].deck == 2 and all[0].finished?.number == 1
  expect cases_of("b", all) + cases_of("d", all) == 50 and cases_of("d", all) > 0
}

test "with nobody to take a case, nothing changes" {
  var dealer = Dealer()
  expect dealer.deal(1, bench([]), Set(), "seed") is none
  expect dealer.deal(1, bench([("a", 8)]), Set.of(["a"]), "seed") is none
  expect dealer == Dealer()
}

type Seat = a | b | c
data Turn { barred: List<Seat> }

// Someone who has counted every card must still be in doubt about each draw.
test "no draw is certain while two judges could take the case" (turns: List<Turn>, seed: u8) {
  shares = bench([("a", 2), ("b", 2), ("c", 8)])
  var dealer = Dealer()
  for case, turn in turns {
    barred: Set<Text> = Set.of(turn.barred.map(seat => "{seat.name}"))
    dealt = dealer.deal(case, shares, barred, "{seed} {case}") else continue
    left = dealer.deck else panic("it has dealt")
    expect left.can_reach(1, barred.union(Set.of([dealt.draw.judge]))) == (barred.size < 2)
  }
}

pub fn stack(edit dealer: Dealer, judge: Str) {
  if edit dealer.deck is some(open) { deck.stack(edit open, judge) }
}

pub fn peek(dealer: Dealer) -> Text { deck.peek(dealer.deck else return "") }
