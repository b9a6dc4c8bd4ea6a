// The routes for auditors to replay finished decks.
import error
import json { Json }
import server/http { Request }
import server/verbs { Verbs }
import ./access { Auditor }
import ./cases { Drawn, Outcome }
import ./deck { Draw, FinishedDeck }
import ./paging { PageQuery }
import ./state { database, Slug, State }

pub fn add_routes(edit router: http.Router<Text>) {
  router.read("GET /decks/:case_type", list)
  router.read("GET /decks/:case_type/:number", replay)
}

pub data DeckSummary is Json { number: Int, commitment: Text }

pub data DeckList { open: DeckSummary?, finished: List<DeckSummary>, next: Text? }
DeckList is Json { writes_null = true }

fn list(_: Auditor, request: Request, case_type: Slug, query: PageQuery) -> DeckList {
  database.read(request, state => decks_of(state, case_type, query))
}

pub fn decks_of(state: State, case_type: Text, query: PageQuery) -> DeckList {
  if not state.case_types.has(case_type) { fail error.not_found() }

  open = state.dealers.get(case_type)?.open_deck()
  newest_first = state.finished_decks.all().under(case_type).reversed()
  page = newest_first.page(query.from, query.limit, (_, each) => {
    DeckSummary { number: each.number, commitment: each.commitment }
  })

  DeckList {
    open: open.map(it => DeckSummary { number: it.number, commitment: it.commitment }),
    finished: page.items,
    next: page.next,
  }
}

// `cards` is shuffled afresh from the seed. `matches` says that dealing them again gives the same
// draws, and that those agree with the cases and the days' lists.
pub data Replay is Json {
  number: Int,
  commitment: Text,
  seed: Text,
  counts: Map<Text, Size>,
  cards: List<Text>,
  draws: List<Draw>,
  matches: Bool,
}

fn replay(_: Auditor, request: Request, case_type: Slug, number: Int) -> Replay {
  database.read(request, state => finished_deck(state, case_type, number))
}

pub fn finished_deck(state: State, case_type: Text, number: Int) -> Replay {
  replay_of(state, case_type, error.found(state.finished_decks.get((case_type, number))))
}

fn replay_of(state: State, case_type: Text, finished: FinishedDeck) -> Replay {
  FinishedDeck { number, commitment, seed, counts, draws } = finished
  cards = deck.shuffled(seed, counts)
  matches = finished.replays() and agrees_with_cases(state, case_type, finished)
  Replay { number, commitment, seed, counts, cards, draws, matches }
}

// A recused case keeps its former judges, so it can be in several decks, or twice in one.
fn agrees_with_cases(state: State, case_type: Text, finished: FinishedDeck) -> Bool {
  // No case that was ever drawn from the deck is missing from it.
  claim every number: Int {
    if result and state.cases.row(number) is some(case) and case.filing.case_type == case_type {
      every each in case.assignments() {
        if each.outcome is :drawn(drawn) and drawn.deck == finished.number {
          any draw in finished.draws { draw.case == number and draw.judge == drawn.judge }
        }
      }
    }
  }

  // Each draw gave its case a judge, and barred only judges who were listed as having a conflict.
  claim every draw in finished.draws {
    if result {
      state.cases.row(draw.case) is some(case) and any each in case.assignments() {
        each.outcome.judge() == draw.judge
          and state.lists.row((each.day, draw.case)) is some(entry)
          and every judge in draw.barred { entry.conflicted.has(judge) }
      }
    }
  }

  from_deck = state.cases.all_with_key(it => it.drawn_from, (case_type, finished.number)).keys()
  dealt = from_deck.flat_map(number => drawn_to(state, number, finished.number))
  dealt.sorted() == finished.draws.map(draw => (draw.case, copy draw.judge)).sorted()
    and finished.draws.all(draw => agrees_with_its_case(state, finished, draw))
}

// Returns the case's number with each judge that it was drawn to from this deck.
fn drawn_to(state: State, number: Int, deck_number: Int) -> List<(Int, Text)> {
  assignments = state.cases.read(number, case => case.assignments()) else panic("the case is there")
  assignments.filter_map(each => {
    :drawn(drawn) = each.outcome else return none
    if drawn.deck == deck_number { (number, copy drawn.judge) } else { none }
  })
}

// The day's list has the conflicts as they stood at closing. The roster, and the rules for
// comparing names, may have changed since.
fn agrees_with_its_case(state: State, finished: FinishedDeck, draw: Draw) -> Bool {
  case = state.cases.get(draw.case) else return false
  drawn = Outcome.drawn(Drawn { judge: draw.judge, deck: finished.number, skipped: draw.skipped })
  day = case.assignments().first_where(each => each.outcome == drawn)?.day else return false
  entry = state.lists.get((day, draw.case)) else return false
  draw.barred == Set.of(entry.conflicted.filter(judge => finished.counts.has(judge)))
}
