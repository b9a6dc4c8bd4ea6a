# Notes

## Open questions about the spec
- **Which other stand-ins are placeholders?** "Does I through X", "Unknown Spouse", "Unknown Tenant
  #1", "Richard Roe" and "et al." count as real names. So all of a bank's cases that name one of
  them go to one judge. A longer list of words would also catch some real names: reading letters as
  numbers would make "Di Doe" a placeholder.
- **Should a party who's named as a formality join cases?** Every "County v. Owner and United
  States" is one dispute, and so is every "State v. John Doe", and every matter with no defendants
  that names one agency. Each such group goes to one judge for good, and a very large one slows the
  closing. The alternative is a list of such parties, kept by the registrar.
- **Is a `related_to` confirmed if another party points to another judge?** If Eve has only had
  judge a and Flo only judge b, the typist of "Eve v. Flo" gets either by naming that judge's case,
  and nobody is asked. Referring it would stop that, and give the registrar more to rule on.
- **Does a ruling outrank a later case with the same parties?** Today it doesn't. If a copy or a
  counterclaim gets another judge while a case is referred, the case follows that one, though the
  ruling is accepted. Keeping to the ruling would give the same parties two judges.
- **Which refilings should still be recognized?** "Zed et al." or "Zed, P.C." for "Zed" gets a fresh
  draw, and misses a conflict with Zed. A fresh draw also comes from adding a real name beside a
  side's only placeholder, or "No. 1" after it. More filler words would catch the first two.
- **How far may a typist tilt the odds?** Someone who follows the outcomes can count the cards that
  are left, and all that's promised is that two judges have some. Withdrawing one judge's cases also
  doubles that judge's cards in the next decks. Finishing decks sooner, or a lower cap on a judge's
  cards, would even the odds and balance workloads more slowly.
- **What's left of a name that's all filler, such as "The Limited, Inc."?** Each of its company
  words, long or short, since any could be the company's own name. So it matches "The Limited", and
  also "The Company, Inc.". That errs toward barring a judge or following an earlier case.
  Cases in which such a name has different company words are the same dispute, not the same parties.

## Rules that must always hold
1. After closing, each of the day's cases has exactly one judge, who is eligible for it, or is
   referred to the registrar, unless it was withdrawn first. A case's judge never changes.
2. A case that's withdrawn and refiled returns to its original judge, unless that judge is
   disqualified, even if it was first filed under earlier rules for comparing names.
3. A skipped card is never lost: its judge is still owed that turn.
4. Nobody can see the undealt cards of a deck that's in use.
5. Nobody can steer a case to a judge of their choice, short of falsifying the roster or a filing.
6. Until closing, nobody sees a filing but the typist who entered it.
7. Replaying a finished deck gives the judges that its cases really got.
8. A placeholder beside a real name never changes which earlier case a filing follows.
9. No judge is dealt a case with a party on their list of conflicts, whether its company word is
   long, short or missing, and with or without its accents or punctuation.

## Other rules
The owner has decided these:
- One registrar may edit the roster alone, and each edit is kept for the auditors. The admin is
  trusted too, since they can make an account in any role.
- Typed names are taken as true. The list shows who entered each filing and which case it followed.
- A skipped judge gets their turn in the next deck, at a secret place. If they got the very next
  case, anyone who knew of the skip could steer a case to them.
- A deck is finished early, so that nobody can count its last cards. What's left is owed like a
  skipped card, and a replay shows it.
- Refilings and related cases are found by the parties' names, as README.md says. A filing that
  matches two judges' cases is referred, even if one of those was withdrawn.
- The registrar never names a judge. They send a referred case to the next closing, and say which
  earlier case it follows.
- If a conflict comes to light after the draw, the case keeps its judge. The registrar records the
  conflict and withdraws the case, and it's filed again.

The service also does this:
- Saving a judge lists a conflict once, however many ways it's typed, unless one of those matches
  more names, as "Wal-Mart" does beside "Walmart".
- If punctuation joins or parts a name's words, as in "Wal-Mart" for "Walmart", the two cases are
  the same dispute, and may not be the same parties. So that refiling returns to its judge by step
  2, and is referred if another judge has had the dispute too.
- Earlier cases are remembered for good, across all case types.
- If a refiled case has had several judges, it goes to the first of them who is eligible now. That
  includes cases that earlier rules told apart, such as "Zed Company" and "Zed Co.".
- In a matter with no defendants, the plaintiffs count as both sides.
- A `related_to` case that's still to get its judge has the new one referred. One that was withdrawn
  with no judge is ignored.
- A ruling between two judges holds even if the chosen case, or a copy of it, is withdrawn before
  the next closing.
- The registrar can't answer a `several_earlier_judges` referral with a fresh draw.
- A referral that was made under earlier rules stays open until the registrar answers it. The next
  closing goes by today's rules, so the case may be drawn after all.
- A case that's withdrawn before closing isn't dealt. It's unsealed and listed with the others.
- Eligibility goes by the roster at closing. Every judge hears every type of case.
- A new deck adds a round of turns, each judge's share, only if some judge is owed less than theirs.
- What a judge on leave is owed waits for their return.
- Every day of the week closes. A day with no cases has no list, and a closing that's missed while
  the server is down is made when it starts.
- A day stays closed once its closing has begun, even if the clock is set back. What's left of that
  closing waits until the clock reaches closing time again.
- A day's closing time is fixed by its first case, so new settings apply from the next day.
- A typist sees their own cases' judges, but not the roster or how a judge was chosen. Case numbers
  are consecutive, so they do tell a typist how many cases others have entered.
- Judges, case types and accounts are never removed. Saving a judge unchanged records no edit.
- The limits are 300 judges with 500 conflicts each, 200 case types, 200 names in each of a filing's
  lists, 200 bytes in a name (600 once signs such as ﷺ are spelled out), and 5,000 filings by one
  typist for one day.
