# Reviews

## 2027-01-07, at 239641b

All of this was run on the built server.

**Tried, and found right:** the registrar and another typist against sealed filings; repeated
idempotency keys; a dismissed typist; bad queries and bodies; 10,000 filings by two typists at once,
for 300 judges with about 500 conflicts each, with a kill during the closing; replaying those decks
by README.md's recipe; the same recusal or withdrawal eight times at once, and then a restart;
lookups among 29,000 cases; and a closing of 29,000 cases against the same 200 defendants. About 70
pairs of names were compared too, which found the first bug. Older builds' data wasn't tried.

### Bug 1: spacing a name's initials can hide a conflict, a refiling and a lookup's cases
- **Input:** the only judge, a, has the conflict "J.R. O'Neil". Enter "Ann Lee" v. "O'Neil, J. R.",
  and close.
- **Right:** it's referred, as `no_eligible_judge`, just as "Ann Lee" v. "J.R. O'Neil" is. README.md
  says that "J.R. Ewing" matches "JR Ewing" and "Ewing, J. R.", and NOTES.md's rule 9 says that
  punctuation never hides a conflict. The two names have the same marks, so README.md's limit on
  mixed changes of marks doesn't apply.
- **Seen:** it's drawn for a, with an empty `conflicted`, and `GET /judges/a/cases` gives
  `disqualified: false`.

Each pair below fails to match. With the first name, a case was dealt and withdrawn. Refiled with
the second, it was `drawn` afresh, though rule 2 says that it returns to its judge. A lookup of one
name misses the other's case.

| First name | Second name | A like pair that does match |
|-|-|-|
| J.R. O'Neil | O'Neil, J. R. | "J.R. Ewing" and "Ewing, J. R." |
| JR O'Neil | J. R. O'Neil | |
| Macy's | Macy's, L. L. C. | "Zed" and "Zed, L. L. C." |
| Plan B | Plan B, L. L. C. | |

Lookups also miss "D'Arcy, J. R." for "J.R. D'Arcy", and "T. J. O'Brien" for "TJ O'Brien".

### Bug 2: a ruling that has lapsed still cancels `related_to`, and the case gets a fresh draw
- **Input:** "&" parts the names on one side. Case 1, "Bank & Flo v. Al & MERS", goes to judge a.
  Case 2, "Bank v. Cy & United States", goes to b. Case 3, "Bank & Flo v. Di & MERS & United
  States", has `related_to` 1, and is referred as `several_earlier_judges`. The registrar rules that
  it follows 2, and then lists "MERS" and "United States" as formal parties. Close.
- **Right:** case 3 follows case 1. NOTES.md says that the ruling lapses, and that the next closing
  takes the steps again. In step 3, Flo points to a, and nobody points elsewhere. A filing of the
  same shape that had no ruling was `related` at that closing.
- **Seen:** case 3 is `drawn`, so it follows neither the case that the registrar chose nor its
  related one. That's also the fresh draw which NOTES.md says can't answer such a referral.

### For the owner to decide
Each of these was seen. Most are limits that README.md or NOTES.md already names.
- **A large group of related cases slows a closing, even if they share only one side.** 5,000
  plaintiffs, each against the same 40 defendants and with `related_to` 1, took 94 s, against 2 s
  without `related_to`. With 3 defendants, 20,000 took 111 s, against 1 s. With 100 defendants whose
  names have hyphens and periods, only 3,589 of 5,000 were dealt after five and a half minutes. The
  day's list waits for them all. NOTES.md allows a slow closing for a very large group, but
  README.md warns only of cases that share both sides.
- **Adding just a placeholder can win a fresh draw.** A withdrawn matter of "Hal", with no
  defendants, is drawn afresh as "Hal v. John Doe".
- **Other spellings hide a conflict and a refiling:** "Mary A. Smith" for "Mary Ann Smith", "Yak et
  al." for "Yak", "Wal-Mart Co.,Ltd." for "Walmart", and "Acme™" for "Acme", though "Acme®" matches.
  Nothing warns the registrar of a near miss.
- **Naming an unknown party wins a fresh draw.** A withdrawn "Gil v. John Doe" is drawn afresh with
  the defendant's real name.
- **Formal parties allow a second draw, or keeping a judge.** With "Treasury" listed, "Ivy v.
  Treasury & Di" is drawn while "Ivy v. Treasury" is live. A withdrawn "Mo v. Treasury & Ned" is
  drawn afresh as "Mo v. Treasury & Pat". And a withdrawn "Lender v. Treasury" takes "Lender v.
  Owner & Treasury" to its judge.
- **A party who has had one judge can choose between that judge and a draw.** After "Kay v. Lu",
  "Kay v. Oz" follows it just by giving `related_to`, though they share nothing but Kay.

## 2027-01-07, a second look, at 1da272f

This looked where the review above didn't, again on the built server. The code is the same, so that
review's bugs still stand.

**Tried, and found right:** starting on data that four older builds wrote, with about 3,000 cases
each, and then refiling, recusing and replaying; a closing of 16,000 cases while six callers
withdrew, recused, ruled and edited the roster and the formal parties, and then a kill; a journal
that was cut short, damaged or removed, and a second server on the same data, none of which starts;
accounts, passwords and bad settings; misspelt, repeated and null fields; the largest roster; a
recusal of 1,000 cases of 199 types; and workloads under mixed duties, and after many related cases.
About 65 pairs of names in other scripts were compared too. Daylight saving, and a court with more
than two closings, weren't tried.

### Bug 3: a skipped judge stops catching up if some cases can only go to judges on reduced duty
- **Input:** judges a and b are on `quarter` duty, and c, d, e and f on `full`. The four on full
  duty have a conflict with the lawyer X, and c has one with the lawyer Y too. Enter 4,000 cases of
  one type, all with different parties. Every fifth has Y, and every tenth, never the same one, has
  X. Close.
- **Right:** c, d, e and f get about as many cases each, since c is eligible for 2,800 and needs
  only about 830. SPEC.md says that workloads are balanced and that a skipped judge is owed a later
  turn, and README.md says "So a skipped judge catches up". With no cases of X, c does catch up.
- **Seen:** c falls far behind, with no warning. In the second run below, the last deck had 16 cards
  for each of the four. That's within README.md's limit of twice their share, but c's skips earned
  nothing. The gap grew with the next 4,000 cases, of which c got 535, and the others about 700.

| Cases that have X | c | d | e | f |
|-|-|-|-|-|
| None | 886 | 887 | 893 | 889 |
| Every tenth | 665 | 845 | 937 | 863 |
| Every tenth, a second run | 687 | 849 | 855 | 902 |
| Every fiftieth | 832 | 904 | 906 | 904 |

A new judge falls behind too. After 4,000 cases with X on every tenth and no Y, one was added on
full duty. Of the next 4,000, none with a conflict, they got 528, and the others on full duty about
800 each. With no earlier cases of X, they got 722, and the others about 729.

### For the owner to decide
- **Adding a party beside a side's only placeholder wins a fresh draw.** "Jane Doe v. Acme" was
  dealt and withdrawn, and "Jane Doe & Bob Ray v. Acme" was then `drawn`. So was "Gil v. John Doe &
  Zed" after "Gil v. John Doe", and "Bank v. John Doe & Unknown Spouse" after "Bank v. John Doe",
  with "Unknown Spouse" listed as formal. An agency that's typed as "DOE" counts as a placeholder,
  so "Ida v. DOE & Bo" was drawn too. "Kit & Mo v. Lu" after "Kit v. Lu" was `refiled`. README.md's
  rule for placeholders asks for this. But it also says, as proved, that "a withdrawn case with
  parties added is still the same dispute", and it doesn't list this among the limits.
- **Retyping a placeholder wins a fresh draw,** though no real party changes: "Hal v. Jane Doe"
  after "Hal v. John Doe", and "Jo v. Does 1-20" after "Jo v. Does 1-10".
- **A judge with many conflicts never catches up,** because a deck holds at most twice their share.
  Of three on full duty, one who had a conflict in 30% of 4,000 cases got 1,194, against 1,401 and
  1,405.
- **Some different names match** in a lookup, and so by rule 14 in a conflict: "C.O. Smith" and
  "Smith Inc.", "Co-Star" and "Star Inc.", "Nguyễn Thế Anh" and "Nguyễn Anh", "A. B. Smith" and
  "B. A. Smith", and "Local 1-23" and "Local 12-3".
- **A ruling that leaves out `follows` is taken as null.** The body `{}` answered an
  `unconfirmed_relation` referral, and the case was drawn.
