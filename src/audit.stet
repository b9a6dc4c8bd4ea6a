// The routes for auditors to replay finished decks.
import error
import json { Json }
import time { Date }
import server/http { Request }
import server/verbs { Verbs }
import ./access { Auditor }
import ./cases { Case, Drawn, Outcome }
import ./deck { Draw, FinishedDeck }
import ./labels { Slug }
import ./paging { PageQuery }
import ./state { database, State }

pub fn add_routes(edit router: http.Router<Text>) {
  router.read("GET /decks/:case_type", list)
  router.read("GET /decks/:case_type/:number", replay)
}

pub data DeckSummary is Json { number: Int, commitment: Text }

pub data DeckList { open: DeckSummary?, finished: List<DeckSummary>, next: Text? }
DeckList is Json { writes_null = true }

fn list(_: Auditor, request: Request, case_type: Slug, query: PageQuery) -> DeckList {
  database.read(request, state => decks_of(state, case_type, query))
}

pub fn decks_of(state: State, case_type: Text, query: PageQuery) -> DeckList {
  if not state.case_types.has(case_type) { fail error.not_found() }

  open = state.dealers.get(case_type)?.open_deck()
  newest_first = state.finished_decks.all().under(case_type).reversed()
  page = newest_first.page(query.from, query.limit, (_, each) => {
    DeckSummary { number: each.number, commitment: each.commitment }
  })

  DeckList {
    open: open.map(it => DeckSummary { number: it.number, commitment: it.commitment }),
    finished: page.items,
    next: page.next,
  }
}

// `cards` is shuffled afresh from the seed. `matches` says that dealing them again gives the same
// draws, and that those agree with the cases and the days' lists.
pub data Replay is Json {
  number: Int,
  commitment: Text,
  seed: Text,
  counts: Map<Text, Size>,
  cards: List<Text>,
  draws: List<Draw>,
  matches: Bool,
}

fn replay(_: Auditor, request: Request, case_type: Slug, number: Int) -> Replay {
  database.read(request, state => finished_deck(state, case_type, number))
}

pub fn finished_deck(state: State, case_type: Text, number: Int) -> Replay {
  replay_of(state, case_type, error.found(state.finished_decks.get((case_type, number))))
}

fn replay_of(state: State, case_type: Text, finished: FinishedDeck) -> Replay {
  FinishedDeck { number, commitment, seed, counts, draws } = finished
  cards = deck.shuffled(seed, counts)
  matches = finished.replays() and agrees_with_cases(state, case_type, finished)
  Replay { number, commitment, seed, counts, cards, draws, matches }
}

// A recused case keeps its former judges, so it can be in several decks, or twice in one.
fn agrees_with_cases(state: State, case_type: Text, finished: FinishedDeck) -> Bool {
  // No case that was ever drawn from the deck is missing from it.
  claim every number: Int {
    if result and state.cases.row(number) is some(case) and case.filing.case_type == case_type {
      are_all_in(finished, number, case)
    }
  }

  // Each draw gave its case a judge, and barred only judges who were listed as having a conflict.
  claim every draw in finished.draws {
    if result { was_given(state, draw) }
  }

  from_deck = state.cases.all_with_key(it => it.drawn_from, (case_type, finished.number)).keys()
  has_no_repeat =
    Set.of(finished.draws.map(draw => (draw.case, copy draw.judge))).size == finished.draws.size
  has_no_repeat
    and from_deck.all(
      number => state.cases.read(number, case => has_each_draw(finished, number, case)) == true
    )
    and finished.draws.all(draw => agrees_with_its_case(state, case_type, finished, draw))
}

fn has_each_draw(finished: FinishedDeck, number: Int, case: Case) -> Bool {
  claim if result { are_all_in(finished, number, case) }

  case.assignments().all(each => {
    :drawn(drawn) = each.outcome else return true
    drawn.deck != finished.number
      or finished.draws.any(draw => draw.case == number and draw.judge == drawn.judge)
  })
}

spec fn are_all_in(finished: FinishedDeck, number: Int, case: Case) -> Bool {
  is_in(finished, number, case.outcome)
    and every former in case.former_judges { is_in(finished, number, former.outcome) }
}

// If the outcome is a draw from this deck, the deck's record has it.
spec fn is_in(finished: FinishedDeck, number: Int, outcome: Outcome?) -> Bool {
  if outcome is some(:drawn(drawn)) and drawn.deck == finished.number {
    any draw in finished.draws { draw.case == number and draw.judge == drawn.judge }
  }
}

spec fn was_given(state: State, draw: Draw) -> Bool {
  state.cases.row(draw.case) is some(case)
    and (is_listed(state, draw, case.day, case.outcome)
      or any former in case.former_judges { is_listed(state, draw, former.day, former.outcome) })
}

spec fn is_listed(state: State, draw: Draw, day: Date, outcome: Outcome?) -> Bool {
  outcome?.judge() == draw.judge
    and state.lists.row((day, draw.case)) is some(entry)
    and every judge in draw.barred { entry.conflicted.has(judge) }
}

// The day's list has the conflicts as they stood at closing. The roster, and the rules for
// comparing names, may have changed since.
fn agrees_with_its_case(state: State, case_type: Text, finished: FinishedDeck, draw: Draw) -> Bool {
  claim if result { was_given(state, draw) }

  case = state.cases.get(draw.case) else return false
  drawn = Outcome.drawn(Drawn { judge: draw.judge, deck: finished.number, skipped: draw.skipped })
  day = case.assignments().first_where(each => each.outcome == drawn)?.day else return false
  entry = state.lists.get((day, draw.case)) else return false
  case.filing.case_type == case_type
    and draw.barred == Set.of(entry.conflicted.filter(judge => finished.counts.has(judge)))
}
