// The stored data, and the rules that every change to it follows.
import server/saved_state { Tx }
import server/store

// A name that fits in a path, such as "small-claims".
pub type Slug = Text where is_slug(it), "must be 1 to 40 lower-case letters, digits or hyphens"

fn is_slug(text: Str) -> Bool {
  1 <= text.size <= 40 and text.bytes.all(byte => byte is 'a'..='z' | '0'..='9' | '-')
}

pub type Title = Text where 1 <= it.size <= 200

pub data CaseType { title: Title }

pub type State { pub case_types: store.Table<Text, CaseType> = store.Table() }
pub State is store.Tables

pub const database = saved_state.Database<State>.new()

pub State is saved_state.Stored {
  keeps_members = true

  // This runs after every change. If a rule is broken, nothing is saved.
  fn rules(before: State, after: State, edit tx: Tx) {
    State { case_types } = after

    types_stay = case_types.all_changes(before.case_types, (_, _, now) => now is not none)
    tx.guard_rule("a case type is never removed", types_stay)
  }
}
