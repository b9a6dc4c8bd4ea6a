// The stored data, and the rules that every change to it follows.
import server/saved_state { Tx }
import server/store
import ./judges { Judge }
import ./stamp { Stamp }

// A name that fits in a path, such as "small-claims".
pub type Slug = Text where is_slug(it), "must be 1 to 40 lower-case letters, digits or hyphens"

fn is_slug(text: Str) -> Bool {
  1 <= text.size <= 40 and text.bytes.all(byte => byte is 'a'..='z' | '0'..='9' | '-')
}

pub type Title = Text where 1 <= it.size <= 200

pub data CaseType { title: Title }

// A judge's entry, as an edit left it.
pub data RosterEdit { id: Text, judge: Judge, made: Stamp }

pub type State {
  pub case_types: store.Table<Text, CaseType> = store.Table(),
  pub judges: store.Table<Text, Judge> = store.Table(),
  pub roster_edits: store.Table<Int, RosterEdit> = store.Table(),  // numbered from 1
}

pub State is store.Tables

pub const database = saved_state.Database<State>.new()

pub State is saved_state.Stored {
  keeps_members = true

  // This runs after every change. If a rule is broken, nothing is saved.
  fn rules(before: State, after: State, edit tx: Tx) {
    // A new table won't compile until it's listed here. Give it a rule too.
    State { case_types: _, judges: _, roster_edits: _ } = after

    guard_roster(before, after, edit tx)
  }
}

fn guard_roster(before: State, after: State, edit tx: Tx) {
  types_stay =
    after.case_types.all_changes(before.case_types, (id, _, _) => after.case_types.has(id))
  tx.guard_rule("a case type is never removed", types_stay)

  is_recorded = after.judges.all_changes(before.judges, (id, _, judge) => {
    after.roster_edits.get(before.roster_edits.size() + 1) is some(record)
      and record.id == id
      and judge == some(record.judge)
  })

  tx.guard_rule("each edit of the roster is recorded", is_recorded)

  edits_stay = after.roster_edits.all_old_rows(before.roster_edits, _ => false)
  tx.guard_rule("the record of the roster's edits never changes", edits_stay)
}
