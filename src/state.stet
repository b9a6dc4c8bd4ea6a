// The stored data. state_rules.stet has the rules that every change to it follows.
part state_checks, state_proofs, state_rules

import json { Json }
import time { Date }
import server/saved_state { Tx }
import server/store
import ./captions { Caption }
import ./cases { Case, Filing, Outcome, Ruling }
import ./dealer { Dealer }
import ./deck { FinishedDeck }
import ./dispute_record
import ./formal_parties { FormalParties }
import ./judges { Judge }
import ./labels { Title }
import ./parties { Parties }
import ./party_search { PartyRow, PartyTable }
import ./recusal_record
import ./stamp { Stamp }

pub data CaseType { title: Title }

// A judge's entry or the list of formal parties, as an edit left it.
pub type Edited = judge(id: Text, Judge) | formal_parties(names: Set<Text>)

pub data RosterEdit { edited: Edited, made: Stamp }

pub RosterEdit is store.Row {
  version = 2
  fn upgrade(take old: RosterEditV1) -> RosterEdit {
    RosterEdit { edited: :judge(old.id, old.judge), made: old.made }
  }
}

data RosterEditV1 { id: Text, judge: Judge, made: Stamp }
pub RosterEditV1 is store.Row

// `cases` is in rising order.
pub data Recusal { judge: Text, cases: List<Int>, reason: Text, made: Stamp }
pub Recusal is Json

pub data CaseIndexes {
  entered_by: store.Index<(Text, Date)>,
  waiting: store.Index<Date>,
  referred: store.Index<Date>,
  drawn_from: store.Index<(Text, Int)>,  // a deck's type and number
  charged_to: store.Index<Text>,
  involving: store.Index<Text>,  // the keys of its parties and lawyers, once it's unsealed
}

pub CaseIndexes is store.Indexes<Int, Case> {
  fn add_keys(edit self, _number: Int, case: Case) {
    claim every date: Date {
      @waiting.has(date)
        == ((old self).waiting.has(date) or (case.outcome is none and date == case.day))
    }

    claim every key: (Text, Int) {
      @drawn_from.has(key) == ((old self).drawn_from.has(key) or case.was_drawn_from(key.0, key.1))
    }

    claim every key: Text {
      @involving.has(key)
        == ((old self).involving.has(key)
          or (not case.is_sealed() and case.filing.involved().has(key)))
    }

    // A large recusal would otherwise use up a typist's filings for the day.
    if case.former_judges.is_empty() { @entered_by.add((case.typist_id, case.day)) }
    if case.outcome is none { @waiting.add(case.day) }
    if case.open_referral() is not none { @referred.add(case.day) }
    if case.outcome is some(:drawn(drawn)) { @drawn_from.add((case.filing.case_type, drawn.deck)) }
    if case.charged_to() is some(judge) { @charged_to.add(judge) }
    if not case.is_sealed() { add_each(edit @involving, case.filing.involved()) }

    spec first_keys = @drawn_from
    for at, former in case.former_judges {
      invariant every key: (Text, Int) {
        @drawn_from.has(key)
          == (first_keys.has(key)
            or (case.filing.case_type == key.0 and any done in case.former_judges[..at] {
              done.outcome is :drawn(drawn) and drawn.deck == key.1
            }))
      }

      if former.outcome is :drawn(drawn) { @drawn_from.add((case.filing.case_type, drawn.deck)) }
    }
  }
}

fn add_each(edit index: store.Index<Text>, keys: [Text]) {
  claim every key: Text { index.has(key) == ((old index).has(key) or keys.has(key)) }

  for key in keys { index.add(key) }
}

// A day that has cases. Its closing time is saved, so a new setting doesn't move it. `due` is when
// its next cases are to be dealt, and is none once they all have been.
pub data Day { closes_at: Moment, due: Moment? }

pub fn Day.new(closes_at: Moment) -> Day { Day { closes_at, due: closes_at } }

pub fn Day.is_dealt(self) -> Bool { @due is none }

pub data DayIndexes { due: store.Due }

pub DayIndexes is store.Indexes<Date, Day> {
  fn add_keys(edit self, _date: Date, day: Day) { @due.add(day.due) }
}

// A line of a day's list. `conflicted` is the judges who had a conflict with the case, `ruling` is
// the last one if an earlier closing had referred it, and `recused` is its former judges.
pub data Entry {
  outcome: Outcome,
  conflicted: List<Text>,
  ruling: Ruling? = none,
  recused: List<Text> = [],
}

// The parties' id, the judge, and the parties' spelling. It isn't a record, since only a tuple's
// rows can be found by its first part.
pub type DisputeKey = (Text, Text, u64)

// Stands for all of one judge's cases that have these parties, spelled this way. `case` is the
// first that was withdrawn, or else the first of all.
pub data Dispute { parties: Parties, case: Int, is_withdrawn: Bool }

pub Dispute is PartyRow {
  fn sides(self) -> read Parties { @parties }
}

pub data DisputeKeyIndexes { row: store.Index<DisputeKey> }

pub DisputeKeyIndexes is store.Indexes<Int, DisputeKey> {
  fn add_keys(edit self, _number: Int, key: DisputeKey) { @row.add(key) }
}

// The row of the disputes that stands for each case, by the case's number.
pub type DisputeKeys = store.Table<Int, DisputeKey, store.InMemory, DisputeKeyIndexes>

// The parties' id and spelling.
pub type RecusedKey = (Text, u64)

// The judges who were recused from cases that have these parties, spelled this way.
// `from_withdrawn` has those whose case has since been withdrawn, which widens its dispute.
pub data Recused { parties: Parties, judges: Set<Text> = Set(), from_withdrawn: Set<Text> = Set() }

pub Recused is PartyRow {
  fn sides(self) -> read Parties { @parties }
}

pub type RecusedTable = PartyTable<RecusedKey, Recused>

pub type State {
  pub case_types: store.Table<Text, CaseType> = store.Table(),
  pub judges: store.Table<Text, Judge> = store.Table(),
  pub formal_parties: Frozen<FormalParties> = Frozen.of(FormalParties {}),
  pub roster_edits: store.Table<Int, RosterEdit> = store.Table(),  // numbered from 1
  pub cases: store.Table<Int, Case, store.InMemory, CaseIndexes> = store.Table(),  // the same
  pub recusals: store.Table<Int, Recusal> = store.Table(),  // the same
  pub days: store.Table<Date, Day, store.InMemory, DayIndexes> = store.Table(),
  pub lists: store.Table<(Date, Int), Entry> = store.Table(),  // by day and case
  pub disputes: PartyTable<DisputeKey, Dispute> = store.Table(),
  pub dispute_keys: DisputeKeys = store.Table(),
  pub recused: RecusedTable = store.Table(),
  pub are_records_complete: Bool = false,  // the three above: see rebuild.stet
  pub dealers: store.Table<Text, Dealer> = store.Table(),  // by case type
  pub finished_decks: store.Table<(Text, Int), FinishedDeck> = store.Table(),  // by type and number
}

// `disputes`, `dispute_keys` and `recused` are made from the cases. If the rules for comparing
// names change, save them and their flag under new names, and they're made again at the next start.
pub State is store.Tables {
  disputes as "disputes_6"
  dispute_keys as "dispute_keys_6"
  recused as "recused_6"
  are_records_complete as "are_disputes_6_complete"
  removed = [
    "disputes", "disputes_2", "are_disputes_2_complete", "disputes_3", "are_disputes_3_complete",
    "are_disputes_4_complete", "disputes_4", "dispute_keys", "recused", "are_disputes_5_complete",
  ]
}

pub const database = saved_state.Database<State>.new()

pub fn State.record_edit(edit self, take edited: Edited, made: Stamp) {
  @roster_edits.insert(@roster_edits.size() + 1, RosterEdit { edited, made })
}

pub fn State.edit_dealer<T: Owned>(edit self, case_type: Str, change: fn(edit Dealer) -> T) -> T {
  // A proof can't follow `get_to_edit`.
  var dealer = @dealers.get(case_type) else Dealer()
  outcome = change(edit dealer)
  @dealers.put(case_type, dealer)
  outcome
}
