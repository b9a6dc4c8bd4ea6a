// The stored data, and the rules that every change to it follows.
import time { Date }
import server/saved_state { Tx }
import server/store
import ./cases { Case, Outcome, Ruling }
import ./dealer { Dealer }
import ./deck { FinishedDeck }
import ./judges { Judge }
import ./parties { Parties }
import ./schedule { Schedule }
import ./stamp { Stamp }

// A name that fits in a path, such as "small-claims".
pub type Slug = Text where is_slug(it), "must be 1 to 40 lower-case letters, digits or hyphens"

fn is_slug(text: Str) -> Bool {
  1 <= text.size <= 40 and text.bytes.all(byte => byte is 'a'..='z' | '0'..='9' | '-')
}

pub type Title = Text where 1 <= it.size <= 200

pub data CaseType { title: Title }

// A judge's entry, as an edit left it.
pub data RosterEdit { id: Text, judge: Judge, made: Stamp }

pub data CaseIndexes {
  entered_by: store.Index<(Text, Date)>,
  waiting: store.Index<Date>,
  referred: store.Index<Date>,
  drawn_from: store.Index<(Text, Int)>,  // a deck's type and number
}

pub CaseIndexes is store.Indexes<Int, Case> {
  fn add_keys(edit self, _number: Int, case: Case) {
    @entered_by.add((case.typist_id, case.day))
    if case.outcome is none { @waiting.add(case.day) }
    if case.open_referral() is not none { @referred.add(case.day) }
    if case.outcome is some(:drawn(drawn)) { @drawn_from.add((case.filing.case_type, drawn.deck)) }
  }
}

// A day that has cases. Its closing time is saved, so a new setting doesn't move it. `due` is when
// its next cases are to be dealt, and is none once they all have been.
pub data Day { closes_at: Moment, due: Moment? }

pub fn Day.new(closes_at: Moment) -> Day { Day { closes_at, due: closes_at } }

pub fn Day.is_dealt(self) -> Bool { @due is none }

pub data DayIndexes { due: store.Due }

pub DayIndexes is store.Indexes<Date, Day> {
  fn add_keys(edit self, _date: Date, day: Day) { @due.add(day.due) }
}

// A line of a day's list. `conflicted` is the judges who had a conflict with the case, and
// `ruling` is what sent it to this closing, if an earlier one had referred it.
pub data Entry { outcome: Outcome, conflicted: List<Text>, ruling: Ruling? = none }

// Stands for all of one judge's cases that have these parties. `case` is the first that was
// withdrawn, or else the first of all.
pub data Dispute { parties: Parties, case: Int, is_withdrawn: Bool }

pub data DisputeIndexes { party: store.Index<Text> }

pub DisputeIndexes is store.Indexes<(Text, Text), Dispute> {
  fn add_keys(edit self, _key: (Text, Text), dispute: Dispute) {
    claim every party: Text {
      @party.has(party) == ((old self).party.has(party) or dispute.parties.has(party))
    }

    for party in dispute.parties.everyone() { @party.add(party) }
  }
}

pub type State {
  pub case_types: store.Table<Text, CaseType> = store.Table(),
  pub judges: store.Table<Text, Judge> = store.Table(),
  pub roster_edits: store.Table<Int, RosterEdit> = store.Table(),  // numbered from 1
  pub cases: store.Table<Int, Case, store.InMemory, CaseIndexes> = store.Table(),  // the same
  pub days: store.Table<Date, Day, store.InMemory, DayIndexes> = store.Table(),
  pub lists: store.Table<(Date, Int), Entry> = store.Table(),  // by day and case
  // by the parties' id and the judge
  pub disputes: store.Table<(Text, Text), Dispute, store.InMemory, DisputeIndexes> = store.Table(),
  pub are_disputes_complete: Bool = false,  // See `disputes.catch_up`.
  pub dealers: store.Table<Text, Dealer> = store.Table(),  // by case type
  pub finished_decks: store.Table<(Text, Int), FinishedDeck> = store.Table(),  // by type and number
}

// The disputes are made from the cases. If the rules for comparing names change, save them and
// their flag under new names, and they're made again at the next start.
pub State is store.Tables {
  disputes as "disputes_2"
  are_disputes_complete as "are_disputes_2_complete"
  removed = ["disputes"]
}

pub const database = saved_state.Database<State>.new()

// Returns the first day that hasn't closed, and adds it if this is its first case.
pub fn State.book_next_closing(edit self, hours: Schedule, now: Moment) -> Date {
  var date = hours.date_at(now)
  loop {
    day = @days.get(date) else Day(hours.closing_on(date))

    // A day that's been dealt stays closed, even if the clock is set back.
    if now < day.closes_at and not day.is_dealt() {
      if not @days.has(date) { @days.insert(date, day) }
      return date
    }

    date = date.plus_days(1) else panic("it's before the year 10000")
  }
}

pub fn State.edit_dealer<T: Owned>(edit self, case_type: Str, change: fn(edit Dealer) -> T) -> T {
  if not @dealers.has(case_type) { @dealers.insert(case_type, Dealer()) }
  edit found = @dealers.get_to_edit(case_type) else panic("it's there by now")
  change(edit found)
}

pub State is saved_state.Stored {
  keeps_members = true

  // This runs after every change. If a rule is broken, nothing is saved.
  fn rules(before: State, after: State, edit tx: Tx) {
    // A new table won't compile until it's listed here. Give it a rule too.
    State {
      case_types: _,
      judges: _,
      roster_edits: _,
      cases: _,
      days: _,
      lists: _,
      disputes: _,
      are_disputes_complete: _,
      dealers: _,
      finished_decks: _,
    } = after

    guard_roster(before, after, edit tx)
    guard_cases(before, after, edit tx)
    guard_closing(before, after, edit tx)
    guard_lists(before, after, edit tx)
    guard_decks(before, after, edit tx)
  }
}

fn guard_roster(before: State, after: State, edit tx: Tx) {
  types_stay =
    after.case_types.all_changes(before.case_types, (id, _, _) => after.case_types.has(id))
  tx.guard_rule("a case type is never removed", types_stay)

  is_recorded = after.judges.all_changes(before.judges, (id, _, judge) => {
    after.roster_edits.get(before.roster_edits.size() + 1) is some(record)
      and record.id == id
      and judge == some(record.judge)
  })

  tx.guard_rule("each edit of the roster is recorded", is_recorded)

  edits_stay = after.roster_edits.all_old_rows(before.roster_edits, _ => false)
  tx.guard_rule("the record of the roster's edits never changes", edits_stay)
}

fn guard_cases(before: State, after: State, edit tx: Tx) {
  filings_stay = after.cases.all_changes(before.cases, (_, earlier, later) => {
    was = earlier else return true
    later is some(case)
      and (case.filing, case.typist_id, case.entered) == (was.filing, was.typist_id, was.entered)
      and (was.withdrawn is none or case.withdrawn == was.withdrawn)
  })

  tx.guard_rule("a filing or a withdrawal is never changed or removed", filings_stay)

  // Otherwise a refiling wouldn't be recognized.
  are_remembered = after.disputes.all_changes(before.disputes, (_, was, now) => {
    now is some(dispute) and (dispute.is_withdrawn or was?.is_withdrawn != true)
  })
    and after.cases.all_changes(before.cases, (_, _, now) => {
      case = now else return true
      judge = case.judge() else return true
      after.disputes.get((Parties(case.filing).id, judge)) is some(dispute)
        and (dispute.is_withdrawn or case.withdrawn is none)
    })

  tx.guard_rule("the judge of a case's parties is never forgotten", are_remembered)
}

fn guard_closing(before: State, after: State, edit tx: Tx) {
  judges_stay = after.cases.all_changes(before.cases, (_, was, now) => {
    was?.judge() is none or now?.outcome == was?.outcome
  })

  tx.guard_rule("a case's judge never changes", judges_stay)

  is_eligible = after.cases.all_changes(before.cases, (_, was, now) => {
    case = now else return true
    id = case.judge() else return true
    was?.judge() is not none
      or (tx.user_id == ""
        and after.judges.get(id) is some(judge)
        and judge.is_eligible(case.filing.involved()))
  })

  tx.guard_rule("only a closing assigns a case, and only to an eligible judge", is_eligible)

  days_are_whole = after.days.all_changes(before.days, (date, _, _) => after.will_deal_all_of(date))
    and after.cases.all_changes(before.cases, (_, _, now) => {
      case = now else return true
      after.will_deal_all_of(case.day)
    })

  tx.guard_rule("a day isn't over until each of its cases has an outcome", days_are_whole)

  records_stay = after.lists.all_old_rows(before.lists, _ => false)
    and after.finished_decks.all_old_rows(before.finished_decks, _ => false)
  tx.guard_rule("a list or a finished deck never changes", records_stay)
}

// A replay takes the lists' word for who had a conflict.
fn guard_lists(before: State, after: State, edit tx: Tx) {
  is_listed = after.cases.all_changes(before.cases, (number, was, now) => {
    case = now else return true
    case.outcome is none
      or case.outcome == was?.outcome
      or after.lists.get((case.day, number))?.outcome == case.outcome
  })

  tx.guard_rule("each outcome is on its day's list", is_listed)

  conflicts_are_real = after.lists.all_changes(before.lists, ((_, number), _, now) => {
    entry = now else return true
    if entry.conflicted.is_empty() { return true }

    involved = (after.cases.get(number) else return false).filing.involved()
    entry.conflicted.all(id => after.judges.read(id, judge => judge.is_eligible(involved)) == false)
  })

  tx.guard_rule("a judge is only listed for a real conflict", conflicts_are_real)
}

fn guard_decks(before: State, after: State, edit tx: Tx) {
  gained = cases_gained(before, after)
  turns_add_up = gained.all((case_type, cases) => turns_follow(before, after, case_type, cases))
    and after.dealers.all_changes(before.dealers, (case_type, _, _) => {
      gained.has(case_type) or turns_follow(before, after, case_type, Map())
    })

  tx.guard_rule("a judge loses one turn for each case, and none in any other way", turns_add_up)

  // A finished deck is shown with its seed, so the open one mustn't be among them.
  are_in_step = after.dealers.all_changes(before.dealers, (case_type, _, _) => {
    after.finished_decks.count_under(case_type) == max(after.decks_started(case_type) - 1, 0)
  })
    and after.finished_decks.all_changes(before.finished_decks, ((case_type, number), _, _) => {
      1 <= number < after.decks_started(case_type)
    })

  tx.guard_rule("a deck is finished just when another takes its place", are_in_step)
}

fn State.decks_started(self, case_type: Str) -> Int {
  @dealers.read(case_type, dealer => dealer.decks_started()) else 0
}

// Returns how many more live cases each judge has, for each type of case.
fn cases_gained(before: State, after: State) -> Map<Text, Map<Text, Int>> {
  var gained = Map<Text, Map<Text, Int>>()
  _ = after.cases.all_changes(before.cases, (_, was, now) => {
    if was is some(case) { tally(edit gained, case, -1) }
    if now is some(case) { tally(edit gained, case, 1) }
    true
  })

  gained
}

fn tally(edit gained: Map<Text, Map<Text, Int>>, case: Case, change: Int) {
  judge = case.charged_to() else return
  gained.get_or_insert(case.filing.case_type, Map()).get_or_insert(judge, 0) += change
}

fn turns_follow(before: State, after: State, case_type: Str, gained: Map<Text, Int>) -> Bool {
  earlier = before.dealers.get(case_type) else Dealer()
  after.dealers.read(case_type, dealer => dealer.accounts_for(earlier, gained)) else false
}

fn State.will_deal_all_of(self, date: Date) -> Bool {
  @days.get(date) is some(day)
    and (not day.is_dealt() or @cases.count_by(it => it.waiting, date) == 0)
}
