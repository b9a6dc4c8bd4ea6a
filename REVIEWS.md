# Reviews

## 2027-01-07, at 239641b

All of this was run on the built server.

**Tried, and found right:** the registrar and another typist against sealed filings; repeated
idempotency keys; a dismissed typist; bad queries and bodies; 10,000 filings by two typists at once,
for 300 judges with about 500 conflicts each, with a kill during the closing; replaying those decks
by README.md's recipe; the same recusal or withdrawal eight times at once, and then a restart;
lookups among 29,000 cases; and a closing of 29,000 cases against the same 200 defendants. About 70
pairs of names were compared too, which found the first bug. Older builds' data wasn't tried.

### Bug 1: spacing a name's initials can hide a conflict, a refiling and a lookup's cases
- **Input:** the only judge, a, has the conflict "J.R. O'Neil". Enter "Ann Lee" v. "O'Neil, J. R.",
  and close.
- **Right:** it's referred, as `no_eligible_judge`, just as "Ann Lee" v. "J.R. O'Neil" is. README.md
  says that "J.R. Ewing" matches "JR Ewing" and "Ewing, J. R.", and NOTES.md's rule 9 says that
  punctuation never hides a conflict. The two names have the same marks, so README.md's limit on
  mixed changes of marks doesn't apply.
- **Seen:** it's drawn for a, with an empty `conflicted`, and `GET /judges/a/cases` gives
  `disqualified: false`.

Each pair below fails to match. With the first name, a case was dealt and withdrawn. Refiled with
the second, it was `drawn` afresh, though rule 2 says that it returns to its judge. A lookup of one
name misses the other's case.

| First name | Second name | A like pair that does match |
|-|-|-|
| J.R. O'Neil | O'Neil, J. R. | "J.R. Ewing" and "Ewing, J. R." |
| JR O'Neil | J. R. O'Neil | |
| Macy's | Macy's, L. L. C. | "Zed" and "Zed, L. L. C." |
| Plan B | Plan B, L. L. C. | |

Lookups also miss "D'Arcy, J. R." for "J.R. D'Arcy", and "T. J. O'Brien" for "TJ O'Brien".

### Bug 2: a ruling that has lapsed still cancels `related_to`, and the case gets a fresh draw
- **Input:** "&" parts the names on one side. Case 1, "Bank & Flo v. Al & MERS", goes to judge a.
  Case 2, "Bank v. Cy & United States", goes to b. Case 3, "Bank & Flo v. Di & MERS & United
  States", has `related_to` 1, and is referred as `several_earlier_judges`. The registrar rules that
  it follows 2, and then lists "MERS" and "United States" as formal parties. Close.
- **Right:** case 3 follows case 1. NOTES.md says that the ruling lapses, and that the next closing
  takes the steps again. In step 3, Flo points to a, and nobody points elsewhere. A filing of the
  same shape that had no ruling was `related` at that closing.
- **Seen:** case 3 is `drawn`, so it follows neither the case that the registrar chose nor its
  related one. That's also the fresh draw which NOTES.md says can't answer such a referral.

### For the owner to decide
Each of these was seen. Most are limits that README.md or NOTES.md already names.
- **A large group of related cases slows a closing, even if they share only one side.** 5,000
  plaintiffs, each against the same 40 defendants and with `related_to` 1, took 94 s, against 2 s
  without `related_to`. With 3 defendants, 20,000 took 111 s, against 1 s. With 100 defendants whose
  names have hyphens and periods, only 3,589 of 5,000 were dealt after five and a half minutes. The
  day's list waits for them all. NOTES.md allows a slow closing for a very large group, but
  README.md warns only of cases that share both sides.
- **Adding just a placeholder can win a fresh draw.** A withdrawn matter of "Hal", with no
  defendants, is drawn afresh as "Hal v. John Doe".
- **Other spellings hide a conflict and a refiling:** "Mary A. Smith" for "Mary Ann Smith", "Yak et
  al." for "Yak", "Wal-Mart Co.,Ltd." for "Walmart", and "Acme™" for "Acme", though "Acme®" matches.
  Nothing warns the registrar of a near miss.
- **Naming an unknown party wins a fresh draw.** A withdrawn "Gil v. John Doe" is drawn afresh with
  the defendant's real name.
- **Formal parties allow a second draw, or keeping a judge.** With "Treasury" listed, "Ivy v.
  Treasury & Di" is drawn while "Ivy v. Treasury" is live. A withdrawn "Mo v. Treasury & Ned" is
  drawn afresh as "Mo v. Treasury & Pat". And a withdrawn "Lender v. Treasury" takes "Lender v.
  Owner & Treasury" to its judge.
- **A party who has had one judge can choose between that judge and a draw.** After "Kay v. Lu",
  "Kay v. Oz" follows it just by giving `related_to`, though they share nothing but Kay.
