// The checks that `State.rules` runs on every save. Each compares the data before a change with the
// data after it.
part of state

import ./dispute_record

fn types_stay(before: State, after: State) -> Bool {
  after.case_types.all_changes(before.case_types, (id, _, _) => after.case_types.has(id))
}

fn edits_are_recorded(before: State, after: State) -> Bool {
  after.judges.all_changes(before.judges, (id, _, judge) => {
    after.roster_edits.get(before.roster_edits.size() + 1) is some(record)
      and record.edited is :judge(recorded_id, recorded)
      and recorded_id == id
      and judge == some(recorded)
  })
}

fn formal_parties_are_recorded(before: State, after: State) -> Bool {
  after.formal_parties == before.formal_parties
    or (after.roster_edits.get(before.roster_edits.size() + 1) is some(record)
      and record.edited is :formal_parties(recorded)
      and recorded == after.formal_parties.names)
}

fn edits_stay(before: State, after: State) -> Bool {
  after.roster_edits.all_old_rows(before.roster_edits, _ => false)
}

fn filings_stay(before: State, after: State) -> Bool {
  after.cases.all_changes(before.cases, (_, earlier, later) => {
    was = earlier else return true
    later is some(case)
      and (case.filing, case.typist_id, case.entered) == (was.filing, was.typist_id, was.entered)
      and (was.withdrawn is none or case.withdrawn == was.withdrawn)
  })
}

// Otherwise a refiling wouldn't be recognized.
fn judges_are_remembered(before: State, after: State) -> Bool {
  after.disputes.all_changes(before.disputes, (key, was, now) => {
    (now is not none or after.dispute_keys.count_by(it => it.row, key) == 0)
      and (now?.is_withdrawn == true or was?.is_withdrawn != true)
  })
    and after.dispute_keys.all_changes(before.dispute_keys, (number, _, key) => {
      after.cases.read(
        number,
        case => case.judge() == key.map(it => copy dispute_record.judge_in(it)),
      ) == true
    })
    and after.cases.all_changes(before.cases, (number, _, now) => {
      case = now else return true
      judge = case.judge() else return true
      key = dispute_record.key_for(Parties(case.filing), judge)
      after.dispute_keys.get(number) == key
        and after.disputes.get(key) is some(dispute)
        and (dispute.is_withdrawn or case.withdrawn is none)
    })
}

fn judges_stay(before: State, after: State) -> Bool {
  recusal = after.recusals.get(before.recusals.size() + 1)
  after.cases.all_changes(before.cases, (number, earlier, later) => {
    was = earlier else return true
    case = later else return false
    if case.former_judges == was.former_judges {
      return was.judge() is none or case.outcome == was.outcome
    }

    recusal is some(record)
      and record.cases.has(number)
      and was.charged_to() == record.judge
      and was.assignment() is some(lost)
      and case.former_judges == was.former_judges + [lost]
      and case.outcome is none
  })
}

fn recusals_stay(before: State, after: State) -> Bool {
  after.recusals.all_old_rows(before.recusals, _ => false)
}

// Otherwise a refiling could go back to the judge.
fn recusals_are_remembered(before: State, after: State) -> Bool {
  after.recused.all_changes(before.recused, (_, earlier, later) => {
    was = earlier else return true
    later is some(row)
      and row.judges.has_all(was.judges)
      and row.from_withdrawn.has_all(was.from_withdrawn)
  })
    and after.cases.all_changes(before.cases, (_, _, now) => {
      case = now else return true
      if case.former_judges.is_empty() { return true }
      row = after.recused.get(recusal_record.key_for(Parties(case.filing))) else return false
      case.recused()
        .all(id => row.judges.has(id) and (case.withdrawn is none or row.from_withdrawn.has(id)))
    })
}

fn recused_judges_stay_off(before: State, after: State) -> Bool {
  after.cases.all_changes(before.cases, (_, _, now) => {
    case = now else return true
    not case.recused().has(case.judge() else return true)
  })
}

fn assignments_are_proper(before: State, after: State, user_id: Str) -> Bool {
  after.cases.all_changes(before.cases, (_, was, now) => {
    case = now else return true
    id = case.judge() else return true
    was?.judge() is not none
      or (user_id == ""
        and after.judges.get(id) is some(judge)
        and judge.is_eligible(case.filing.involved()))
  })
}

fn days_are_whole(before: State, after: State) -> Bool {
  after.days.all_changes(before.days, (date, _, _) => after.will_deal_all_of(date))
    and after.cases.all_changes(before.cases, (_, _, now) => {
      case = now else return true
      after.will_deal_all_of(case.day)
    })
}

fn State.will_deal_all_of(self, date: Date) -> Bool {
  @days.get(date) is some(day)
    and (not day.is_dealt() or @cases.count_by(it => it.waiting, date) == 0)
}

// A list has one line for a case, so a closing could never finish if one came back to it.
fn closed_days_stay_closed(before: State, after: State) -> Bool {
  after.cases.all_changes(before.cases, (_, was, now) => {
    case = now else return true
    case.outcome is not none
      or (was is some(earlier) and earlier.outcome is none and earlier.day == case.day)
      or before.lists.count_under(case.day) == 0
  })
}

fn records_stay(before: State, after: State) -> Bool {
  after.lists.all_old_rows(before.lists, _ => false)
    and after.finished_decks.all_old_rows(before.finished_decks, _ => false)
}

fn outcomes_are_listed(before: State, after: State) -> Bool {
  after.cases.all_changes(before.cases, (number, was, now) => {
    case = now else return true
    case.outcome is none
      or case.outcome == was?.outcome
      or after.lists.get((case.day, number))?.outcome == case.outcome
  })
}

fn turns_add_up(before: State, after: State) -> Bool {
  gained = cases_gained(before, after)
  gained.all((case_type, cases) => turns_follow(before, after, case_type, cases))
    and after.dealers.all_changes(before.dealers, (case_type, _, _) => {
      gained.has(case_type) or turns_follow(before, after, case_type, Map())
    })
}

// Returns how many more live cases each judge has, for each type of case.
fn cases_gained(before: State, after: State) -> Map<Text, Map<Text, Int>> {
  var gained = Map<Text, Map<Text, Int>>()
  _ = after.cases.all_changes(before.cases, (_, was, now) => {
    if was is some(case) { tally(edit gained, case, -1) }
    if now is some(case) { tally(edit gained, case, 1) }
    true
  })

  gained
}

fn tally(edit gained: Map<Text, Map<Text, Int>>, case: Case, change: Int) {
  judge = case.charged_to() else return
  gained.get_or_insert(case.filing.case_type, Map()).get_or_insert(judge, 0) += change
}

fn turns_follow(before: State, after: State, case_type: Str, gained: Map<Text, Int>) -> Bool {
  after.dealers.read(case_type, dealer => {
    before.dealers.read(case_type, earlier => dealer.accounts_for(earlier, gained))
      else dealer.accounts_for(Dealer(), gained)
  }) else false
}

// A finished deck is shown with its seed, so the open one mustn't be among them.
fn decks_are_in_step(before: State, after: State) -> Bool {
  after.dealers.all_changes(before.dealers, (case_type, _, _) => {
    after.finished_decks.count_under(case_type) == max(after.decks_started(case_type) - 1, 0)
  })
    and after.finished_decks.all_changes(before.finished_decks, ((case_type, number), _, _) => {
      1 <= number < after.decks_started(case_type)
    })
}

fn State.decks_started(self, case_type: Str) -> Int {
  @dealers.read(case_type, dealer => dealer.decks_started()) else 0
}
