// The routes for auditors to replay finished decks.
import error
import json { Json }
import server/http { Request }
import server/verbs { Verbs }
import ./access { Auditor }
import ./cases { Drawn }
import ./deck { Draw, FinishedDeck }
import ./paging { PageQuery }
import ./state { database, Slug, State }

pub fn add_routes(edit router: http.Router<Text>) {
  router.read("GET /decks/:case_type", list)
  router.read("GET /decks/:case_type/:number", replay)
}

data DeckSummary is Json { number: Int, commitment: Text }

data DeckList { open: DeckSummary?, finished: List<DeckSummary>, next: Text? }
DeckList is Json { writes_null = true }

fn list(_: Auditor, request: Request, case_type: Slug, query: PageQuery) -> DeckList {
  database.read(request, state => {
    if not state.case_types.has(case_type) { fail error.not_found() }

    open = state.dealers.get(case_type)?.open_deck()
    newest_first = state.finished_decks.all().under(case_type).reversed()
    page = newest_first.page(query.from, query.limit, (_, each) => {
      DeckSummary { number: each.number, commitment: each.commitment }
    })

    DeckList {
      open: open.map(it => DeckSummary { number: it.number, commitment: it.commitment }),
      finished: page.items,
      next: page.next,
    }
  })
}

// `cards` is shuffled afresh from the seed. `matches` says that dealing them again gives the same
// draws, and that each case really has the judge that was drawn.
data Replay is Json {
  number: Int,
  commitment: Text,
  seed: Text,
  counts: Map<Text, Size>,
  cards: List<Text>,
  draws: List<Draw>,
  matches: Bool,
}

fn replay(_: Auditor, request: Request, case_type: Slug, number: Int) -> Replay {
  database.read(
    request,
    state => replay_of(state, error.found(state.finished_decks.get((case_type, number)))),
  )
}

fn replay_of(state: State, finished: FinishedDeck) -> Replay {
  FinishedDeck { number, commitment, seed, counts, draws } = finished
  were_assigned = draws.all(draw => {
    drawn = Drawn { judge: draw.judge, deck: number, skipped: draw.skipped }
    state.cases.get(draw.case)?.outcome == :drawn(drawn)
  })

  cards = deck.shuffled(seed, counts)
  Replay {
    number,
    commitment,
    seed,
    counts,
    cards,
    draws,
    matches: finished.replays() and were_assigned,
  }
}
