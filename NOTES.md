# Notes

## Open questions for the owner
- **Should a stretch that was saved with an invisible character in its letters be able to shed it?** Its letters keep working, but a split gives both parts new letters, which can't have one and have to lie within the old. So a B that has U+200B before it can be passed on whole, but can't be split.

## Rules that must always hold
1. Once a volume is open, its total never changes, and its stretches' allowances add up to exactly that total. Its stretches and their letters change only by an agreed split.
2. Once a volume is open, lines leave a stretch only when its own editor gives them, by a gift, a split or handing back a gift. Not even the chief can take them, or take the stretch from an editor whose account is enabled.
3. Nobody gives away lines that they've already used, or the minimum reserved for each unwritten entry, even when two requests are answered at once, and nobody hands them back. Lines in a report that a chief has accepted or returned can't leave the stretch, by any means, until a chief accepts other figures.
4. Every line that moves was asked for, proposed or handed back, and is on record. A request or a proposal is answered once, and its answer never changes.
5. Only a stretch's editor hands in its reports, and only the chief accepts or returns them. The chief can't alter the figures.
6. A stretch's totals are the sums of its reports, and no more entries are reported than it has.
7. A stretch starts with the minimum for each entry, and its entries are only raised as far as its spare lines can reserve that.
8. Once a volume is open, every handover and revision of entries is on record. Those records and a gift's say truly what changed, who did it and when, and are never altered.
9. A stretch asks another at most 20 times in a calendar month in UTC, an editor adds no note to a report that has 20 remarks, and a volume's first month is in 1900 or later. Otherwise one editor could save more than their colleagues' screens can load.
10. For 30 days (720 hours) after a stretch is taken from its editor, none of its lines leave without that editor's consent. Later handovers don't shorten this. A chief who hands over their own stretch starts no wait, and an agreed proposal neither starts nor ends one.
11. No stretch gives lines, by a gift, a split or handing back a gift, while last month's report is due.
12. Every return of an accepted report is on record, with the chief, the time, the stretch, the month and the figures that had been accepted. That record is true, and never changes.
13. Nobody is given a name that another member has, even a disabled or invited one.
14. Every correction of an open volume's title or first month is on record, with the old and new values, the chief and the time. That record is true, and never changes. No report is from before its volume's first month.
15. No stretch is split, or passed on from an editor who is still on the team, unless its editor agrees to exactly those terms. That agreement is truly on record, and never changes. A chief who hands over their own stretch agrees by doing so.
16. A split neither makes nor loses a line or an entry, and leaves both parts their used and reserved lines, even if a gift is made at the same moment.
17. No word belongs to two stretches of a volume.
18. No more is handed back than was given, and no gift is handed back twice, even from two tabs at once.
19. Each handing back is truly on record, with who did it, the lines and the time, and that record never changes.
20. Nobody is given a name, and no stretch is given new letters, with an invisible character inside.
21. A stretch's account adds up to its allowance.

### Who may see and do what
| | Sees | Does |
|-|-|-|
| A visitor | Nothing | Signs in, if they've been invited |
| An editor | Every open volume's figures and history. The remarks on their own stretches' reports, the requests to or from those stretches, and the proposals that are put to them | Hands in, corrects and withdraws their own reports. Asks for lines, answers those who ask them, and hands back their stretch's gifts. Agrees to a proposal for their stretch, or declines it |
| A chief editor | Everything, including plans and email addresses | Plans, opens and corrects volumes, accepts and returns reports, revises a number of entries, hands over a stretch, makes a proposal or withdraws any, and invites people |

## Other rules
- Until a volume is opened, it's a plan that only chiefs see, and any of it can be changed.
- A chief can correct an open volume's title and first month, with a plan's checks. The first month can't be later than any of its reports, accepted or not. Its minimum and page size are fixed, and it can't be scrapped.
- A stretch includes every word that begins with its last letters, and can't overlap another. Gaps are allowed. Letters are compared without case, so ß counts as ss, and others outside a–z come after z.
- A stretch has one report for each month, from its first month to the current one in UTC, in any order. That's the volume's first month, or the month in UTC of the split that made the stretch if that's later. Last month's is due unless it's before the stretch's first month, or all of the entries are reported. Any report for it will do, even an empty or a returned one. A stretch with a report due can still be asked for lines, and can decline. A due report counts as waiting on its editor's desk, and is marked in the volume's table.
- Lines count as used from when they're handed in. Until a chief accepts a returned report, it holds the most lines that it has been returned with since it was last accepted. It counts as at least that many, and says so. An entry's minimum stays reserved until it's accepted.
- A report has at least one line for each entry. It may have no entries, and it may overspend the allowance.
- An editor can correct a report unless it's accepted, and withdraw it unless it's accepted or holds any lines. A chief can return even an accepted one, and always gives a reason, which stays out of the history. Other returns and acceptances aren't in the history. A chief may accept their own reports.
- Only accepted reports count toward the averages and the overrun, and the current pace is the average of all of a stretch's accepted entries. The average left is rounded down, and the projection up.
- If lines count as used but aren't accepted, a stretch's screen and its editor's desk say beside the average left how many the figures leave out, even once the stretch is finished. Their sum is beside a volume's average left.
- A volume's overrun is the sum of its stretches', so one that runs short offsets one that runs long. A stretch with no accepted entries has no pace yet, and is taken to fill its allowance, or its accepted lines if those are more.
- Wherever a volume's overrun is shown, beside it are the number of entries in stretches with no pace yet, and the lines that they're taken to fill. That's left out if there are none, or if the volume says "No pace yet".
- A request is to another stretch of the same volume, for no more than that can give at the time, and holds nothing back. A stretch has one open request to each other stretch at most.
- An editor may give fewer lines than were asked for, which closes the request. The answer stays on the asker's desk for two weeks.
- A stretch's account has a line for what it has given and another for what it has gained. Either is left out if it's 0.
- A chief can revise a stretch's entries down to those reported, or up as far as its spare lines can reserve the minimum.
- A stretch can't be given to someone who is disabled. A plan still opens if one of its editors has been disabled since, and their stretch can then be handed over. Until it opens, that stretch can't be edited without choosing another editor.
- A stretch that's handed over keeps its reports, their remarks and its open requests.
- While a stretch waits under rule 10, new requests to it are refused, and the screens say until when, in UTC. Its open requests stay open, and can be declined or withdrawn. It can still report, ask for lines and have its entries revised. Each saved handover counts from its own time, even one from someone who never accepted their invitation.
- Names are compared as letters are, without case or spaces at either end. A withdrawn invitation frees its name. Namesakes who were already saved keep theirs, but any change has to be to a free name. A chief who is added from the settings is "Chief editor", with a number if that's taken.
- An invisible character is a control character or one that Unicode lists as default-ignorable, apart from white space and byte order marks at either end. A new name, or new letters in a plan or a split, is refused with a message that says so, and to type it again.
- Saved names and letters that have one stay, and keep working. If either end of a stretch's letters changes, both ends are new. So are those of both parts of a split, even one that was proposed before this rule.
- The history shows present names. Names can look alike, so a chief chooses an editor by name and email address, and the history marks each gift or handing back that wasn't by the present editor of the stretch that the lines left.

### Handing back a gift
- The present editor of the stretch that received a gift can hand back from 1 line to all of it, however old it is. A part settles it. The lines go at once to the stretch that gave them, or after a split to the part that kept the requests.
- Every limit on giving holds for handing back, even for a gift that was a slip.
- Each gift that isn't settled has its button, and its form offers the whole gift. If rule 3, 10 or 11 is in the way, the form says so, and a refusal leaves the gift unsettled. The stretch that gets the lines back needn't be free to give.
- The lines come off their own gift in both accounts: off what one gave, and off what the other gained. The request shows what was given and what was handed back, and the history has both, under both stretches.
- Handing back doesn't count as a request, and puts nothing on a desk.

### Passing on a stretch
- A chief proposes that a member who isn't disabled take over a stretch of an open volume, whole or in part. Its editor agrees or declines, even if they're that chief. Any chief can withdraw the proposal, and a handover ends it. It stands if its proposer is demoted or disabled.
- A stretch has one open proposal at most, which holds nothing back. Its terms are checked when it's made and again on agreement, and a refused agreement leaves it open.
- Only chiefs and the editor that it was put to see a proposal. An open one is on that editor's desk, on its proposer's and on the stretch's screen. Once it's closed it stays on the proposer's desk for two weeks, unless they withdrew it themselves.
- A whole stretch goes to a different editor as in a handover, even with a report due or during a wait. If it goes back to the editor that it was taken from, they can give its lines, as rule 10 allows.
- A part becomes a new stretch, for anyone, even the same editor. Both parts lie within the old letters, in either order, and don't overlap. Gaps are allowed.
- At least one entry goes, and only unreported ones, and at least one stays. The new stretch gets at least the minimum for each entry. The old one keeps its used lines, and the minimum for each entry that isn't accepted.
- The form suggests the unused lines × the entries going ÷ the unreported entries, rounded down, or the most lines that can go if that's less.
- A split can be proposed, but not agreed to, while the stretch has a report due or waits under rule 10.
- Reports, remarks and requests stay with the old stretch. Each part's account shows the lines that were passed, apart from gifts.
- The history shows each agreed proposal at the time of its agreement, and a split under both parts. Every event has the letters that its stretches had then. A list of requests has their present letters.
