# Notes
There are no open questions for the owner.

## Rules that must always hold
A stretch *gives lines* by a gift, a split or handing back a gift.

1. **The total.** Once a volume is open, its total never changes, and its stretches' allowances add up to exactly that total. Its stretches and their letters change only by an agreed split, which neither makes nor loses a line or an entry.
2. **Consent.** Once a volume is open, lines leave a stretch only when its own editor gives them. No stretch is split, or passed on from an editor who is still on the team, unless its editor agrees to exactly those terms. A chief who hands over their own stretch agrees by doing so.
3. **What a giver keeps.** A stretch that gives lines keeps those that it has used, and the minimum for each unwritten entry, even when it gives twice at once. So do both parts of a split. Lines in a report that a chief has accepted or returned stay used until a chief accepts other figures.
4. **The wait.** For 30 days (720 hours) after a stretch is taken from its editor, none of its lines leave without that editor's consent. Later handovers don't shorten this. A chief who hands over their own stretch starts no wait, and an agreed proposal neither starts nor ends one.
5. **A due report.** No stretch gives lines while last month's report is due.
6. **Only once.** Every line that moves was asked for, proposed or handed back. A request or a proposal is answered once, and its answer never changes. A gift is handed back at most once, and for no more than was given.
7. **Reports.** Only a stretch's editor hands in its reports. Only a chief accepts or returns them, and a chief can't alter the figures. No report is from before its volume's first month.
8. **Sums.** A stretch's totals are the sums of its reports, no more entries are reported than it has, and its account adds up to its allowance.
9. **The minimum.** A stretch starts with the minimum for each entry, and its entries are only raised as far as its spare lines can reserve that.
10. **The record.** Once a volume is open, these are all on record: each gift, handing back, agreed proposal, handover, revision of entries, correction of the title or first month, and reversal, which is the return of an accepted report. A record says truly what changed, who did it and when, and is never altered. A reversal's has the stretch, the month and the figures that had been accepted.
11. **Letters.** No word belongs to two stretches of a volume, and no stretch is given new letters with an invisible character inside.
12. **Names.** Nobody is given a name that another member has, even a disabled or invited one, or a name with an invisible character inside.
13. **Quotas.** A stretch asks another at most 20 times in a calendar month in UTC, an editor adds no note to a report that has 20 remarks, and a volume's first month is in 1900 or later. Otherwise one editor could save more than their colleagues' screens can load.

### Who may see and do what
| | Sees | Does |
|-|-|-|
| A visitor | Nothing | Signs in, if they've been invited |
| An editor | Every open volume's figures and history. The remarks on their own stretches' reports, the requests to or from those stretches, and the proposals that are put to them | Hands in, corrects and withdraws their own reports. Asks for lines, answers those who ask them, and hands back their stretch's gifts. Agrees to a proposal for their stretch, or declines it |
| A chief editor | Everything, including plans and email addresses | Plans, opens and corrects volumes, accepts and returns reports, even their own, revises a number of entries, hands over a stretch, makes a proposal or withdraws any, and invites people |

## Other rules

### Volumes and stretches
- Until a volume is opened, it's a plan, and any of it can be changed. After that it can't be scrapped, and only its title and first month can be corrected, with a plan's checks.
- A stretch includes every word that begins with its last letters, and there may be gaps between stretches. Letters are compared without case, so ß counts as ss. If either end of a stretch's letters changes, both ends count as new.
- A chief can revise a stretch's entries down to those that are reported.
- A stretch can't be given to someone who is disabled. A plan opens even if one of its editors has been disabled since, but until then their stretch can't be edited without choosing another editor.
- A stretch that's handed over keeps its reports, their remarks and its open requests.

### Reports
- A stretch has one report for each month, from its first month to the current one in UTC, in any order. Its first month is the volume's, or that of the split that made it if that's later.
- Last month's report is due unless it's before the stretch's first month, or all of the entries are reported. Any report for it will do, even an empty or a returned one. A due report counts as waiting on its editor's desk, and is marked in the volume's table.
- A report has at least one line for each entry. It may have no entries, and it may overspend the allowance.
- Lines count as used from when they're handed in, and an entry's minimum stays reserved until it's accepted. Until a chief accepts a returned report, it holds the most lines that it has been returned with since it was last accepted. It counts as at least that many, and says so.
- An editor can correct a report unless it's accepted, and withdraw it unless it's accepted or holds any lines. A chief can return even an accepted one, and always gives a reason, which stays out of the history.

### The figures
- Only accepted reports count toward the averages and the overrun, and the current pace is the average of all of a stretch's accepted entries. The average left is rounded down, and the projection up.
- If lines count as used but aren't accepted, a note beside each average left says how many it leaves out, even once the stretch is finished.
- A volume's overrun is the sum of its stretches', so one that runs short offsets one that runs long. A stretch with no accepted entries has no pace yet, and is taken to fill its allowance, or its accepted lines if those are more. A note beside a volume's overrun gives those stretches' entries and lines, if there are any.
- Until an entry is accepted, a volume's screen shows an overrun only if lines are overspent, and the list of volumes shows none.
- A stretch's account has a line for what it has given and another for what it has gained, each less what was handed back. Lines that were passed in a split have their own. Any of these is left out if it's 0.

### Asking, giving and handing back
- A request is to another stretch of the same volume, for no more than that can spare at the time, and holds nothing back. A stretch has one open request to each other stretch at most.
- An editor may give fewer lines than were asked for, which closes the request. The answer stays on the asker's desk for two weeks.
- A stretch that waits under rule 4 can't be asked for lines, and the screens say until when, in UTC. Each taking starts a wait of its own, even from someone who never accepted their invitation. A stretch with a report due can be asked. Either can decline an open request.
- The present editor of the stretch that received a gift can hand back from 1 line to all of it, however old it is, and a part settles it. The lines go at once to the stretch that gave them, or after a split to the part that kept the requests. It doesn't count as a request, and puts nothing on a desk.
- The form for handing back offers the whole gift, and says if rule 3, 4 or 5 is in the way. The request then shows both what was given and what was handed back.

### Passing on a stretch
- A chief proposes that a member take over a stretch of an open volume, whole or in part. Its editor agrees or declines, even if they're that chief. A handover ends the proposal, but it stands if its proposer is demoted or disabled.
- A stretch has one open proposal at most, which holds nothing back. Its terms are checked when it's made and again on agreement, and a refused agreement leaves it open.
- An open proposal is on its editor's desk, on its proposer's and on the stretch's screen. Once it's closed it stays on the proposer's desk for two weeks, unless they withdrew it themselves.
- A whole stretch goes to a different editor as in a handover, even with a report due or during a wait. A split can be proposed then, but not agreed to.
- A part becomes a new stretch, for anyone, even the same editor. Both parts lie within the old letters, in either order, and both count as new letters. Reports, remarks and requests stay with the old stretch.
- At least one entry goes, and only unreported ones, and at least one stays.
- The form suggests the unused lines × the entries going ÷ the unreported entries, rounded down, or the most lines that can go if that's less.

### Names and the history
- Names are compared as letters are, without case or spaces at either end. A withdrawn invitation frees its name. A chief who is added from the settings is "Chief editor", with a number if that's taken.
- Names can look alike, so a chief chooses an editor by name and email address. The history shows present names, and marks each gift or handing back that wasn't by the present editor of the stretch that the lines left.
- The history shows a gift, a handing back or a split under both of its stretches, and a proposal at the time of its agreement. Every event has the letters that its stretches had then, but a list of requests has their present letters.
