# Notes

## Rules that must always hold
1. After closing, each of the day's cases has exactly one judge, who is eligible for it, or is
   referred to the registrar, unless it was withdrawn first. A case loses its judge only by a
   recorded recusal, and only a closing gives it another.
2. A case that's withdrawn and refiled returns to its original judge, unless that judge is
   disqualified, even if it was first filed under earlier rules for comparing names. That holds
   whatever is listed as a formal party, and whenever the list changed.
3. A skipped card is never lost: its judge is still owed that turn.
4. Nobody can see the undealt cards of a deck that's in use.
5. Nobody can steer a case to a judge of their choice, short of falsifying the roster, a filing or a
   recusal.
6. Until closing, nobody sees a filing but the typist who entered it.
7. Replaying a finished deck gives the judge that each draw really gave, even if the case has since
   moved.
8. A placeholder beside a real name never changes which earlier case a filing follows.
9. No judge is dealt a case with a party on their list of conflicts, whether its company word is
   long, short or missing, and with or without its accents or punctuation.
10. Unless the registrar rules, no two choices of `related_to` make one filing follow different
    judges.
11. Listing a name as a formal party never hides a conflict.
12. A judge who's recused from a case is never again given it, or any case with the same parties,
    whatever is withdrawn, ruled, listed or edited afterward.
13. No recusal loses or doubles a turn, or stops an honest deck from matching.
14. A name matches in a lookup just as it does in a judge's conflicts.
15. While the court's data is unchanged, a lookup's pages give `total` cases between them, with none
    repeated.
16. A lookup changes nothing.
17. Neither spaces between initials nor a trademark sign ever hides a conflict, a refiling or a
    lookup's cases, however old the saved name is, within README.md's limit on unmarked initials.
18. A lapsed ruling never wins a draw for a case that would otherwise follow its `related_to` or be
    referred.

## Other rules
The owner has decided these:
- One registrar may edit the roster alone, and each edit is kept for the auditors. The admin is
  trusted too, since they can make an account in any role.
- Typed names are taken as true. The list shows who entered each filing and which case it followed.
- A skipped judge gets their turn in the next deck, at a secret place. If they got the very next
  case, anyone who knew of the skip could steer a case to them.
- A deck is finished early, so that nobody can count its last cards. What's left is owed like a
  skipped card, and a replay shows it.
- Refilings and related cases are found by the parties' names, as README.md says. A filing that
  matches two judges' cases is referred, even if one of those was withdrawn.
- The registrar never names a judge. They send a referred case to the next closing, and say which
  earlier case it follows.
- If a judge retires or finds a conflict after the draw, the registrar records a recusal, which is
  taken as true. The cases that it names go to the next closing, and editing the roster moves none.
- A recused judge is ineligible for good for the same parties and the same dispute, and the case no
  longer counts as theirs.
- A `related_to` is referred if any party of the filing points to another eligible judge.
- A name can't show that it's a formality, so the registrar keeps a list of those. In step 2, a
  listed name is shared only if it's alone in both cases, or in either if the earlier one is
  withdrawn. It has no say in step 3, and the list has none in step 1.
- Adding a party beside a listed name that's alone wins a second draw while the first case is live.
  And a withdrawn case against just a listed name takes every later one that adds a party beside it.
  The captions can't tell either from honest cases.
- The placeholder words and filler words are just those in README.md. The registrar can list other
  stand-ins, such as "Unknown Spouse" or "Does I through X".
- A name that's all filler goes by each of its company words. So "The Limited, Inc." matches "The
  Limited", and also "The Company, Inc.". Cases in which it has different company words are the same
  dispute, and not the same parties.
- The same parties keep one judge, even if they're "State v. John Doe", and even against a ruling.
  If a copy or a counterclaim gets a judge while a case is referred, the case follows that one.
  A recusal that names only some of their cases does part them.
- Someone who follows the outcomes may count the cards that are left, and all that's promised is
  that two judges have some. Withdrawing a judge's cases may double their cards in the next decks.
- A very large group of cases may slow a closing. So may thousands of related cases, even if they
  share only one side.
- A withdrawn case is drawn afresh if a real name is added to a side that had only placeholders, if
  those placeholders are replaced, or if a matter with no defendants gains one. Following such a
  case would send all of a landlord's evictions to one judge.
- A party who has had only one judge may give `related_to` or leave it out.
- Some different names match, such as "Co-Star" and "Star Inc.". Other spellings of one name don't,
  and nothing warns of a near miss.
- A deck has from half to twice each judge's share, so one with many conflicts may never catch up.

The service also does this:
- A lookup neither lists nor counts a filing that's still sealed, even a withdrawn one, because of
  rule 6. So a `waiting` case that it finds is one that a ruling or a recusal sent back.
- Saving a judge lists a conflict once, however many ways it's typed, unless one of those matches
  more names, as "Wal-Mart" does beside "Walmart". So does saving the formal parties, and the same
  names in another order aren't a change.
- If punctuation or spacing joins or parts a name's words, as in "Wal-Mart" for "Walmart" or "J. R."
  for "J.R.", the two cases are the same dispute, and may not be the same parties. So that refiling
  returns to its judge by step 2, and is referred if another judge has had the dispute too.
- A saved name that's only ™ or ℠ is still shown, and matches just the other such names. It can't be
  entered again, so it has to be left out when its judge or the formal parties are next saved.
- Earlier cases are remembered for good, across all case types.
- If a refiled case has had several judges, it goes to the first of them who is eligible now. That
  includes cases that earlier rules told apart, such as "Zed Company" and "Zed Co.".
- In a matter with no defendants, the plaintiffs count as both sides.
- A `related_to` case that's still to get its judge has the new one referred. One that was withdrawn
  with no judge is ignored.
- A ruling between two judges holds even if the chosen case, or a copy of it, is withdrawn before
  the next closing.
- The registrar can't answer a `several_earlier_judges` referral with a fresh draw.
- A referral that was made under earlier rules stays open until the registrar answers it. The next
  closing goes by today's rules, so the case may be drawn after all.
- A case that's withdrawn before closing isn't dealt. It's unsealed and listed with the others.
- Eligibility goes by the roster at closing. Every judge hears every type of case.
- Withdrawing a recused case widens the dispute that its former judges are barred from, as step 2's
  rule for listed names says.
- A recusal's limit of 1,000 numbers is tested before repeats are dropped.
- A recused case's line on a list shows its last ruling, if it ever had one, since that still holds.
- A recused case doesn't count toward its typist's filings for the day that it's sent to.
- A change of the formal parties during a closing applies to the cases that are still to be dealt.
- A ruling between two judges lapses if a change of the formal parties leaves the chosen case
  outside the dispute, or if its judge can no longer take the filing. The next closing takes the
  steps again. The ruling then confirms a `related_to` of the chosen case, and has no say in any
  other.
- A new deck adds a round of turns, each judge's share, only if the judges on duty are owed at most
  three quarters of a round. For that, each counts as being owed from 0 to a share and a half.
- If every judge who can hear a new deck's first case is then owed less than their share, their
  cards are counted as if they'd had the fewest extra rounds that leave none of them owed less than
  0. The turns themselves don't change.
- What a judge on leave is owed waits for their return.
- Every day of the week closes. A day with no cases has no list, and a closing that's missed while
  the server is down is made when it starts.
- A day stays closed once its closing has begun, even if the clock is set back. What's left of that
  closing waits until the clock reaches closing time again.
- A day's closing time is fixed by its first case, so new settings apply from the next day.
- A typist sees their own cases' judges, but not the roster or how a judge was chosen. Case numbers
  are consecutive, so they do tell a typist how many cases others have entered.
- Judges, case types and accounts are never removed. Saving a judge unchanged records no edit.
- The limits are 300 judges with 500 conflicts each, 200 case types, 200 names in each of a filing's
  lists, 200 bytes in a name (600 once signs such as ﷺ are spelled out), and 5,000 filings by one
  typist for one day.
