// The rules of `State.rules` that are only proved, and the terms that they're stated in. None of
// this ever runs.
part of state

pub spec fn State.may_hear(self, id: Text, filing: Filing) -> Bool {
  @judges.row(id) is some(judge)
    and filing.involved() returns _
    and judge.is_eligible(filing.involved())
    and Caption(filing, @formal_parties) returns _
    and not recusal_record.is_barred(@recused, Caption(filing, @formal_parties), id)
}

// No case that gets a judge has the same parties as one that they were recused from, or is that
// very case.
pub spec fn recusals_hold(before: State, after: State) -> Bool {
  every number: Int {
    if after.cases.row(number) is some(case)
        and case.judge() is some(judge)
        and before.cases.row(number)?.judge() != judge {
      before.has_no_recusal(judge, case.filing)
    }
  }
}

pub spec fn State.has_no_recusal(self, judge: Text, filing: Filing) -> Bool {
  every number: Int {
    if @cases.row(number) is some(case)
        and dispute_record.parties_id(case.filing) == dispute_record.parties_id(filing) {
      every former in case.former_judges { former.judge != judge }
    }
  }
}

// Each case that's decided goes back to its judge, if it's a refiling.
pub spec fn refilings_return(before: State, after: State) -> Bool {
  every number: Int {
    if after.cases.row(number) is some(case)
        and case.outcome is not none
        and case.outcome != before.cases.row(number)?.outcome {
      before.returns_if_refiled(case)
    }
  }
}

// If a withdrawn case had the same parties, and its judge may hear this one, then this one is a
// refiling of that case, or of one like it that came earlier.
pub spec fn State.returns_if_refiled(self, case: Case) -> Bool {
  every original: Int {
    every judge: Text {
      if case.withdrawn is none
          and dispute_record.is_original(self, original, judge, case.filing)
          and @may_hear(judge, case.filing) {
        case.outcome is some(:refiled(followed))
          and followed.earlier_case <= original
          and dispute_record.is_original(self, followed.earlier_case, followed.judge, case.filing)
      }
    }
  }
}

pub spec fn no_turn_is_lost(before: State, after: State) -> Bool {
  every case_type: Text {
    keeps_turns(before, after, case_type, after.dealer_for(case_type))
  }
}

// Each turn that a judge was ever given is either still owed, or was used on a live case. So their
// total never falls, and it can only rise with a new deck. `dealer` is the one for `after`.
pub spec fn keeps_turns(before: State, after: State, case_type: Text, dealer: Dealer) -> Bool {
  earlier = before.dealer_for(case_type)
  dealer.decks_started() >= earlier.decks_started() and every judge: Text {
    gained = after.live_cases(case_type, judge) - before.live_cases(case_type, judge)
    given = dealer.turns_owed(judge) - earlier.turns_owed(judge) + gained
    given == 0 or (given > 0 and dealer.decks_started() > earlier.decks_started())
  }
}

pub spec fn State.dealer_for(self, case_type: Text) -> Dealer {
  @dealers.row(case_type) else Dealer()
}

pub spec fn State.live_cases(self, case_type: Text, judge: Text) -> Int {
  @cases.sum(case => Int(case.filing.case_type == case_type and case.charged_to() == judge))
}

// A new line of a list has just the judges who have a conflict. A replay takes its word for that.
pub spec fn conflicts_are_real(before: State, after: State) -> Bool {
  every key: (Date, Int) {
    if after.lists.row(key) is some(entry) and before.lists.row(key) is none {
      before.cases.row(key.1) is some(case) and names_conflicts(entry, before, case.filing)
    }
  }
}

pub spec fn names_conflicts(entry: Entry, state: State, filing: Filing) -> Bool {
  filing.involved() returns _ and every id: Text {
    entry.conflicted.has(id)
      == (state.judges.row(id) is some(judge)
        and judge.duty is not :retired
        and not state.may_hear(id, filing))
  }
}
