// The stored data, and the rules that every change to it follows.
import time { Date }
import server/saved_state { Tx }
import server/store
import ./cases { Case }
import ./judges { Judge }
import ./schedule { Schedule }
import ./stamp { Stamp }

// A name that fits in a path, such as "small-claims".
pub type Slug = Text where is_slug(it), "must be 1 to 40 lower-case letters, digits or hyphens"

fn is_slug(text: Str) -> Bool {
  1 <= text.size <= 40 and text.bytes.all(byte => byte is 'a'..='z' | '0'..='9' | '-')
}

pub type Title = Text where 1 <= it.size <= 200

pub data CaseType { title: Title }

// A judge's entry, as an edit left it.
pub data RosterEdit { id: Text, judge: Judge, made: Stamp }

pub data CaseIndexes { entered_by: store.Index<(Text, Date)> }

pub CaseIndexes is store.Indexes<Int, Case> {
  fn add_keys(edit self, _number: Int, case: Case) { @entered_by.add((case.typist_id, case.day)) }
}

// A day that has cases. Its closing time is saved, so a new setting doesn't move it.
pub data Day { closes_at: Moment }

pub type State {
  pub case_types: store.Table<Text, CaseType> = store.Table(),
  pub judges: store.Table<Text, Judge> = store.Table(),
  pub roster_edits: store.Table<Int, RosterEdit> = store.Table(),  // numbered from 1
  pub cases: store.Table<Int, Case, store.InMemory, CaseIndexes> = store.Table(),  // the same
  pub days: store.Table<Date, Day> = store.Table(),
}

pub State is store.Tables

pub const database = saved_state.Database<State>.new()

// Returns the first day that hasn't closed, and adds it if this is its first case.
pub fn State.book_next_closing(edit self, hours: Schedule, now: Moment) -> Date {
  var date = hours.date_at(now)
  loop {
    day = @days.get(date) else Day { closes_at: hours.closing_on(date) }
    if now < day.closes_at {
      if not @days.has(date) { @days.insert(date, day) }
      return date
    }

    date = date.plus_days(1) else panic("it's before the year 10000")
  }
}

pub State is saved_state.Stored {
  keeps_members = true

  // This runs after every change. If a rule is broken, nothing is saved.
  fn rules(before: State, after: State, edit tx: Tx) {
    // A new table won't compile until it's listed here. Give it a rule too.
    State { case_types: _, judges: _, roster_edits: _, cases: _, days: _ } = after

    guard_roster(before, after, edit tx)
    guard_cases(before, after, edit tx)
  }
}

fn guard_roster(before: State, after: State, edit tx: Tx) {
  types_stay =
    after.case_types.all_changes(before.case_types, (id, _, _) => after.case_types.has(id))
  tx.guard_rule("a case type is never removed", types_stay)

  is_recorded = after.judges.all_changes(before.judges, (id, _, judge) => {
    after.roster_edits.get(before.roster_edits.size() + 1) is some(record)
      and record.id == id
      and judge == some(record.judge)
  })

  tx.guard_rule("each edit of the roster is recorded", is_recorded)

  edits_stay = after.roster_edits.all_old_rows(before.roster_edits, _ => false)
  tx.guard_rule("the record of the roster's edits never changes", edits_stay)
}

fn guard_cases(before: State, after: State, edit tx: Tx) {
  filings_stay = after.cases.all_changes(before.cases, (_, earlier, later) => {
    was = earlier else return true
    later is some(case)
      and (case.filing, case.typist_id, case.entered) == (was.filing, was.typist_id, was.entered)
      and (was.withdrawn is none or case.withdrawn == was.withdrawn)
  })

  tx.guard_rule("a filing or a withdrawal is never changed or removed", filings_stay)
}
