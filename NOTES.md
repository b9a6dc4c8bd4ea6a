# Notes

## Open questions about the spec
- **When does a skipped judge get the turn that they're owed?** In the next deck, at a secret place.
  If they got the very next case, anyone who knew of the skip could steer a case to them.
- **Is a deck dealt to its last card?** No, since anyone who counted the cards would know the last
  ones. It's finished early, and what's left is owed like a skipped card.
- **What makes a case a refiling, or related?** The spec doesn't say. The service goes by the
  parties' names, and doesn't wait to be told.
- **What may the registrar do with a referred case?** Send it to the next closing. Letting them
  name a judge would let them steer.

## Rules that must always hold
1. After closing, each of the day's cases has exactly one judge, who is eligible for it, or is
   referred to the registrar. A case's judge never changes.
2. A case that's withdrawn and refiled returns to its original judge, unless that judge is
   disqualified.
3. A skipped card is never lost: its judge is still owed that turn.
4. Nobody can see the undealt cards of a deck that's in use.
5. Nobody can steer a case to a judge of their choice.
6. Until closing, nobody sees a filing but the typist who entered it.
7. Replaying a finished deck gives the judges that its cases really got.
