// The routes for each day's list, which is there once all of the day's cases have been dealt.
import error
import json { Json }
import time { Date }
import server/http { Request }
import server/verbs { Verbs }
import ./access { Overseer }
import ./cases { Filing, Outcome, Ruling }
import ./paging { Page, PageQuery }
import ./stamp { Stamp }
import ./state { database, Entry, State }

pub fn add_routes(edit router: http.Router<Text>) {
  router.read("GET /lists", list_days)
  router.read("GET /lists/:date", show_day)
}

pub data DayView is Json { date: Date, closed_at: Moment, cases: Int }

fn list_days(_: Overseer, request: Request, query: PageQuery) -> Page<DayView> {
  database.read(request, state => dealt_days(state, query))
}

pub fn dealt_days(state: State, query: PageQuery) -> Page<DayView> {
  paging.page(state.days.all().reversed().page(query.from, query.limit, (date, day) => {
    if not day.is_dealt() { return none }
    DayView { date, closed_at: day.closes_at, cases: state.lists.count_under(date) }
  }))
}

pub data EntryView is Json {
  number: Int,
  outcome: Outcome,
  conflicted: List<Text>,
  ruling: Ruling?,
  recused: List<Text>?,
  filing: Filing,
  entered: Stamp,
}

fn entry_view(state: State, number: Int, entry: Entry) -> EntryView {
  case = state.cases.get(number) else panic("a case is never removed")
  Entry { outcome, conflicted, ruling, .. } = entry
  recused: List<Text>? = if entry.recused.is_empty() { none } else { entry.recused }
  EntryView {
    number,
    outcome,
    conflicted,
    ruling,
    recused,
    filing: case.filing,
    entered: case.entered,
  }
}

fn show_day(_: Overseer, request: Request, date: Date, query: PageQuery) -> Page<EntryView> {
  database.read(request, state => entries_on(state, date, query))
}

pub fn entries_on(state: State, date: Date, query: PageQuery) -> Page<EntryView> {
  // A day that's still open gets the same answer as one with no cases.
  if state.days.get(date)?.is_dealt() != true { fail error.not_found() }

  entries = state.lists.all().under(date)
  paging.page(
    entries.page(query.from, query.limit, ((_, number), entry) => entry_view(state, number, entry))
  )
}
