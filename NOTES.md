# Notes

## Rules that must always hold
1. After closing, each of the day's cases has exactly one judge, who is eligible for it, or is
   referred to the registrar, unless it was withdrawn first. A case loses its judge only by a
   recorded recusal, and only a closing gives it another.
2. A case that's withdrawn and refiled returns to its original judge, unless that judge is
   disqualified, even if it was first filed under earlier rules for comparing names. That holds
   whatever is listed as a formal party, and whenever the list changed.
3. No judge is dealt a case with a name on their list of conflicts, even a listed formal party. A
   lookup matches a name just as a conflict does. Company words, accents, punctuation, spaces
   between initials and trademark signs never hide a conflict, a refiling or a lookup's cases,
   however old the saved name is, within README.md's limits on unmarked initials and mixed marks.
4. A judge who's recused from a case is never again given it, or any case with the same parties,
   whatever is withdrawn, ruled, listed or edited afterward.
5. Nobody can steer a case to a judge of their choice, short of falsifying the roster, a filing or a
   recusal. In particular:
   - A placeholder beside a real name never changes which earlier case a filing follows.
   - Unless the registrar rules, no two choices of `related_to` make one filing follow different
     judges.
   - A lapsed ruling never wins a draw for a case that would otherwise follow its `related_to` or be
     referred.
6. No turn is lost. A skipped card's judge is still owed it, and no recusal loses or doubles one.
7. Nobody can see the undealt cards of a deck that's in use.
8. Until closing, nobody sees a filing but the typist who entered it.
9. Replaying a finished deck gives the judge that each draw really gave, and an honest deck matches,
   even if a recusal has since moved its cases.
10. A lookup changes nothing. While the court's data is unchanged, its pages give `total` cases
    between them, with none repeated.

## Other rules
These are the ones that neither SPEC.md nor README.md gives.

### Staff and the roster
- One registrar may edit the roster alone. The admin is trusted too, since they can make an account
  in any role, and typed names are taken as true.
- A typist sees their own cases' judges, but not how a judge was chosen. Case numbers are
  consecutive, so they do tell a typist how many cases others have entered.
- Every judge hears every type of case.
- Judges and accounts are never removed.
- Saving a judge unchanged records no edit, and nor does putting the formal parties in another order.
- The limits are 300 judges with 500 conflicts each, 200 case types, 200 names in each of a filing's
  lists, 200 bytes in a name (600 once signs such as ﷺ are spelled out), and 5,000 filings by one
  typist for one day.

### Names
- A name that's all filler goes by each of its company words. So "The Limited, Inc." matches "The
  Limited", and also "The Company, Inc.".
- If such a name has different company words in two cases, they're the same dispute, and not the
  same parties. That can also happen if a name's initials are spaced differently.
- A judge's conflicts and the formal parties list a name once, however many ways it's typed, unless
  one of those matches more names, as "Wal-Mart" does beside "Walmart".
- A saved name that's only ™ or ℠ is still shown, and matches just the other such names. It can't be
  entered again, so it has to be left out when its judge or the formal parties are next saved.

### Following an earlier case
- Earlier cases are remembered for good, across all case types.
- In a matter with no defendants, the plaintiffs count as both sides.
- The same parties keep one judge, even if they're "State v. John Doe", and even against a ruling.
  If a copy or a counterclaim gets a judge while a case is referred, the case follows that one.
- Step 2 refers a filing that matches two judges' cases even if one of those was withdrawn.
- A `related_to` case that's still to get its judge has the new one referred. One that was withdrawn
  with no judge is ignored.

### Rulings and recusals
- The registrar can't answer a `several_earlier_judges` referral with a fresh draw.
- A ruling between two judges holds even if the chosen case, or a copy of it, is then withdrawn. It
  lapses if a change of the formal parties leaves that case outside the dispute, or if its judge can
  no longer take the filing. The next closing then takes the steps again, and the ruling confirms a
  `related_to` of the chosen case and has no say in any other.
- A referral that was made under earlier rules stays open until the registrar answers it. The next
  closing goes by today's rules, so the case may be drawn after all.
- Withdrawing a recused case widens the dispute that its former judges are barred from, as step 2's
  rule for listed names says.
- A recusal's limit of 1,000 numbers is tested before repeats are dropped.
- A recused case doesn't count toward its typist's filings for the day that it's sent to.

### Turns and decks
- A new deck adds a round of turns only if the judges on duty are owed at most three quarters of a
  round. For that, each counts as being owed from 0 to a share and a half.
- If every judge who can hear a new deck's first case is then owed less than their share, their
  cards are counted as if they'd had the fewest extra rounds that leave none of them owed less than
  0. The turns themselves don't change.
- Withdrawing a judge's cases may double their cards in the next decks.
- What a judge on leave is owed waits for their return.

### Closings and lists
- Every day of the week closes. A day with no cases has no list, and a closing that's missed while
  the server is down is made when it starts.
- A day's closing time is fixed by its first case, so new settings apply from the next day.
- If the clock is set back during a closing, the rest of it waits until closing time comes again.
- A change of the formal parties during a closing applies to the cases that are still to be dealt.
- A case that's withdrawn before closing stays sealed until then, even from a lookup. It isn't
  dealt, but is listed with the others.
- A case's line on a list shows who entered it, which case it followed, and its last ruling, even
  one from before a recusal.
