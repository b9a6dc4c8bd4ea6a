# Notes

## Open questions about the spec
- **Should an edit of the roster need a second person?** Today it doesn't. A registrar who put every
  other judge on leave, or made up conflicts, could steer cases. Each edit is kept for the auditors,
  and the registrar can't see a filing before its first closing, but nothing stops the edit. The
  admin is trusted too, since they can make an account in any role.
- **Who checks that the typed names are true?** The service can't. A sham party from an earlier case
  can pull a filing to that case's judge, and a misspelled name can hide a refiling or a conflict.
  The list shows who entered each filing and which case it followed.
- **When does a skipped judge get the turn that they're owed?** In the next deck, at a secret place.
  If they got the very next case, anyone who knew of the skip could steer a case to them.
- **Is a deck dealt to its last card?** No, since anyone who counted the cards would know the last
  ones. It's finished early, and what's left is owed like a skipped card. A replay shows those
  leftover cards, whose order no longer matters.
- **What makes a case a refiling, or related?** The spec doesn't say. The service goes by the
  parties' names, and doesn't wait to be told (README.md has the steps). A filing that changes the
  parties so as to match two judges' cases is referred, even if one of those was withdrawn.
- **What may the registrar do with a referred case?** Send it to the next closing, and say which
  earlier case it follows. Letting them name a judge would let them steer.
- **What if a conflict comes to light after the draw?** The case keeps its judge. The registrar
  records the conflict and withdraws the case, and it's filed again.

## Rules that must always hold
1. After closing, each of the day's cases has exactly one judge, who is eligible for it, or is
   referred to the registrar, unless it was withdrawn first. A case's judge never changes.
2. A case that's withdrawn and refiled returns to its original judge, unless that judge is
   disqualified.
3. A skipped card is never lost: its judge is still owed that turn.
4. Nobody can see the undealt cards of a deck that's in use.
5. Nobody can steer a case to a judge of their choice, short of falsifying the roster or a filing.
6. Until closing, nobody sees a filing but the typist who entered it.
7. Replaying a finished deck gives the judges that its cases really got.

## Other rules
- Names are compared without their case, accents, punctuation, order of words, or the words and,
  co, corp, inc, llc, llp, ltd and the. Two people with one name count as one.
- Earlier cases are remembered for good, across all case types.
- If a refiled case has had several judges, it goes to the first of them who is eligible now.
- In a matter with no defendants, the plaintiffs count as both sides.
- A `related_to` case that's still to get its judge has the new one referred. One that was withdrawn
  with no judge is ignored.
- The registrar can't answer a `several_earlier_judges` referral with a fresh draw.
- A case that's withdrawn before closing isn't dealt. It's unsealed and listed with the others.
- Eligibility goes by the roster at closing. Every judge hears every type of case.
- A new deck adds a round of turns, each judge's share, only if some judge is owed less than theirs.
- What a judge on leave is owed waits for their return.
- Every day of the week closes. A day with no cases has no list, and a closing that's missed while
  the server is down is made when it starts.
- A day's closing time is fixed by its first case, so new settings apply from the next day.
- A typist sees their own cases' judges, but not the roster or how a judge was chosen. Case numbers
  are consecutive, so they do tell a typist how many cases others have entered.
- Judges, case types and accounts are never removed. Saving a judge unchanged records no edit.
- The limits are 300 judges with 500 conflicts each, 200 case types, 200 names in each of a filing's
  lists, 200 bytes in a name, and 5,000 filings by one typist for one day.
