# Notes

## Open questions for the owner
- **Is "the current pace" the whole stretch's, or the last few months'?** It's taken as the average length of all the entries accepted so far.
- **Are lines "already used" before the chief accepts them?** Yes, when it comes to giving lines away. Lines count as used from when they're handed in, even if the report is returned, and an entry's minimum stays reserved until it's accepted. That's the cautious reading on both sides.
- **May the chief give a stretch to another editor?** That would take lines from someone without their consent, so it's only allowed for the chief's own stretch, or once its editor's account is disabled. A chief can disable anyone, so every handover is recorded where all can see it.
- **May a chief edit a stretch too?** Yes, and they then accept their own reports, since there may be no other chief.

## Rules that must always hold
1. Once a volume is open, its total never changes, and its stretches' allowances add up to exactly that total.
2. Once a volume is open, lines leave a stretch only when its own editor gives them. Not even the chief can take them.
3. Nobody gives away lines that they've already used, or the minimum reserved for each unwritten entry, even when two requests are answered at once.
4. Every line that moves was asked for, and is on record. A request is answered once, and its answer never changes.
5. Only a stretch's editor hands in its reports, and only the chief accepts or returns them. The chief can't alter the figures.
6. A stretch's totals are the sums of its reports, and no more entries are reported than it has.

### Who may see and do what
| | Sees | Does |
|-|-|-|
| A visitor | Nothing | Signs in, if they've been invited |
| An editor | Every open volume's figures, and the lines that have moved. The remarks on their own stretches' reports, and the requests to or from those stretches | Hands in, corrects and withdraws their own reports. Asks for lines, and answers those who ask them |
| A chief editor | Everything, including plans and email addresses | Plans and opens volumes, accepts and returns reports, revises a number of entries, and invites people |
