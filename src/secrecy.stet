// Proves that no reply depends on an open deck, apart from its number and commitment. Nothing calls
// this code.
import error
import time { Date }
import server/http { SignedIn }
import ./audit { DeckList, Replay }
import ./case_types { CaseTypeList }
import ./dealer { Dealer }
import ./filings { CaseView }
import ./lists { DayView, EntryView }
import ./lookup { Found }
import ./names { Name }
import ./paging { Page, PageQuery }
import ./recusal_routes { LiveCaseView }
import ./referrals { ReferralView }
import ./roster { EditView, FormalView, JudgeView }
import ./schedule { Schedule }
import ./stamp { Stamp }
import ./state { Recusal, State }

// Each GET route that reads the court's data. Add a case for a new one.
pub type Get =
  | case_types
  | case(number: Int)
  | lookup(Name)
  | days
  | day(Date)
  | referrals
  | judges
  | live_cases(judge: Text)
  | recusals
  | formal_parties
  | roster_edits
  | decks(case_type: Text)
  | deck(case_type: Text, number: Int)

type Reply =
  | case_types(CaseTypeList)
  | case(CaseView)
  | lookup(Found)
  | days(Page<DayView>)
  | day(Page<EntryView>)
  | referrals(Page<ReferralView>)
  | judges(Page<JudgeView>)
  | live_cases(Page<LiveCaseView>)
  | recusals(Page<Recusal>)
  | formal_parties(FormalView)
  | roster_edits(Page<EditView>)
  | decks(DeckList)
  | deck(Replay)
  | sent_to(Date)
  | refused(error.Error)

fn reply_to(state: State, caller: SignedIn<Text>, get: Get, query: PageQuery) -> Reply {
  match get {
    :case_types => Reply.case_types(case_types.all_types(state))
    :case(number) => :case(filings.read_case(state, caller, number))
    :lookup(name) => :lookup(lookup.cases_naming(state, name, query))
    :days => :days(lists.dealt_days(state, query))
    :day(date) => :day(lists.entries_on(state, date, query))
    :referrals => :referrals(referrals.open_referrals(state, query))
    :judges => :judges(roster.all_judges(state, query))
    :live_cases(judge) => :live_cases(recusal_routes.live_cases_of(state, judge, query))
    :recusals => :recusals(recusal_routes.all_recusals(state, query))
    :formal_parties => :formal_parties(roster.formal_view(state))
    :roster_edits => :roster_edits(roster.all_edits(state, query))
    :decks(case_type) => :decks(audit.decks_of(state, case_type, query))
    :deck(case_type, number) => :deck(audit.finished_deck(state, case_type, number))
  } catch refusal {
    :refused(refusal)
  }
}

// The other dealer may have any seed, any cards in any order, and any turns.
pub fn undealt_cards_change_no_get(
  edit state: State,
  caller: SignedIn<Text>,
  get: Get,
  query: PageQuery,
  case_type: Text,
  other: Dealer,
) -> ProofOnly<Bool> fails nothing {
  claim result

  dealer = state.dealers.get(case_type) else return proof_only(true)
  before = reply_to(state, caller, get, query)
  state.dealers.put(case_type, other)
  after = reply_to(state, caller, get, query)
  proof_only(if dealer.looks_like(other) { identical(before, after) })
}

fn reply_to_withdrawal(
  take state: State,
  caller: SignedIn<Text>,
  number: Int,
  signed: Stamp,
) -> Reply {
  // allow(lost-edit): only the reply is compared.
  :case(filings.withdraw_case(edit state, caller, number, signed) catch refusal {
    return :refused(refusal)
  })
}

// A withdrawal and a recusal are the only writes that use a dealer.
pub fn undealt_cards_change_no_withdrawal(
  edit state: State,
  caller: SignedIn<Text>,
  number: Int,
  signed: Stamp,
  case_type: Text,
  other: Dealer,
) -> ProofOnly<Bool> fails nothing {
  claim result

  before = reply_to_withdrawal(copy state, caller, number, signed)
  state.dealers.put(case_type, other)
  after = reply_to_withdrawal(copy state, caller, number, signed)
  proof_only(identical(before, after))
}

fn reply_to_recusal(take state: State, recusal: Recusal, hours: Schedule) -> Reply {
  // allow(lost-edit): only the reply is compared.
  :sent_to(recusal_routes.accept(edit state, recusal, hours) catch refusal {
    return :refused(refusal)
  })
}

pub fn undealt_cards_change_no_recusal(
  edit state: State,
  recusal: Recusal,
  hours: Schedule,
  case_type: Text,
  other: Dealer,
) -> ProofOnly<Bool> fails nothing {
  claim result

  before = reply_to_recusal(copy state, recusal, hours)
  state.dealers.put(case_type, other)
  after = reply_to_recusal(copy state, recusal, hours)
  proof_only(identical(before, after))
}
