// The rules that every change to the stored data follows. Each is assured in one of three ways:
// - A `keeps_rule` is checked on every save, and also proved of every route and job.
// - A `guard_rule` is only checked. The checks for both kinds are in state_checks.stet.
// - Those at the end are only proved, and are stated in state_proofs.stet and the two records.
part of state

pub State is saved_state.Stored {
  keeps_members = true

  // This runs after every change. If a rule is broken, nothing is saved.
  fn rules(before: State, after: State, edit tx: Tx) {
    // A new table won't compile until it's listed here. Give it a rule too.
    State {
      case_types: _,
      judges: _,
      formal_parties: _,
      roster_edits: _,
      cases: _,
      recusals: _,
      days: _,
      lists: _,
      disputes: _,
      dispute_keys: _,
      recused: _,
      are_records_complete: _,
      dealers: _,
      finished_decks: _,
    } = after

    kept_types = tx.keeps_rule("a case type is never removed", types_stay(before, after))
    proved require kept_types

    kept_roster =
      tx.keeps_rule("each edit of the roster is recorded", edits_are_recorded(before, after))
    proved require kept_roster

    kept_formal = tx.keeps_rule(
      "each change of the formal parties is recorded",
      formal_parties_are_recorded(before, after),
    )
    proved require kept_formal

    kept_edits =
      tx.keeps_rule("the record of the roster's edits never changes", edits_stay(before, after))
    proved require kept_edits

    kept_filings = tx.keeps_rule(
      "a filing or a withdrawal is never changed or removed",
      filings_stay(before, after),
    )
    proved require kept_filings

    tx.guard_rule(
      "the judge of a case's parties is never forgotten",
      judges_are_remembered(before, after),
    )

    kept_judges =
      tx.keeps_rule("a case loses its judge only by a recorded recusal", judges_stay(before, after))
    proved require kept_judges

    kept_recusals = tx.keeps_rule("a recusal never changes", recusals_stay(before, after))
    proved require kept_recusals

    tx.guard_rule(
      "a recusal from a case's parties is never forgotten",
      recusals_are_remembered(before, after),
    )

    kept_eligible = tx.keeps_rule(
      "only a closing assigns a case, and only to an eligible judge",
      assignments_are_proper(before, after, tx.user_id),
    )
    proved require kept_eligible

    tx.guard_rule(
      "no case goes back to a judge who was recused from it",
      recused_judges_stay_off(before, after),
    )

    tx.guard_rule(
      "a day isn't over until each of its cases has an outcome",
      days_are_whole(before, after),
    )

    kept_closed = tx.keeps_rule(
      "no case joins a day whose closing has begun",
      closed_days_stay_closed(before, after),
    )
    proved require kept_closed

    kept_records =
      tx.keeps_rule("a list or a finished deck never changes", records_stay(before, after))
    proved require kept_records

    kept_lists =
      tx.keeps_rule("each outcome is on its day's list", outcomes_are_listed(before, after))
    proved require kept_lists

    tx.guard_rule(
      "a judge loses one turn for each case, and none in any other way",
      turns_add_up(before, after),
    )
    tx.guard_rule(
      "a deck is finished just when another takes its place",
      decks_are_in_step(before, after),
    )

    // These are only proved, and never run. Both records agree with the cases in a new court, and
    // in an older build's data once `rebuild.complete_records` has run.
    if not tx.skips_proof {
      proved require if dispute_record.agree_with_cases(before) {
        dispute_record.agree_with_cases(after)
      }

      proved require if dispute_record.agree_with_cases(before) { refilings_return(before, after) }
      proved require if recusal_record.agree_with_cases(before) {
        recusal_record.agree_with_cases(after)
      }

      proved require if recusal_record.agree_with_cases(before) { recusals_hold(before, after) }
      proved require no_turn_is_lost(before, after)
      proved require conflicts_are_real(before, after)
    }
  }
}
