# Room in the Dictionary

Editors report how much space their word histories took, and the app shows how short the rest must be to fit the printed volume.

A chief editor plans a volume, giving each stretch of the alphabet an editor, a number of entries and an allowance of lines, and then opens it. Each month the editors hand in their totals, and the chief accepts or returns them. Everyone sees the average length that's left and the overrun at the current pace, and an editor who needs more room asks a colleague for lines, and can hand back those that aren't needed. If an editor falls behind or goes on leave, a chief proposes that someone take over their stretch or a part of it, and the editor agrees or declines.

    ADMIN_EMAIL=you@example.com ADMIN_PASSWORD=… stet run --watch

Open http://127.0.0.1:8081, sign in as that chief, and invite your editors under People. With no mail settings, their links are printed in the terminal. That command and the tests need Node 22.15 or later, and the tests also need Chromium and Python 3.9.

## What's proved, and what's tested

    stet prove --thorough
    stet test --thorough --scripts

**Proved for every mutation.** These take the store's word that changes are saved whole and one at a time, which is why they hold when two requests are answered at once. A stretch *gives lines* by a gift, a split or handing back a gift.
- Only a chief plans or corrects a volume. It only opens when its allowances equal its total, and each stretch is allotted the minimum for all of its entries.
- An open volume's total never changes, and nor do its minimum, its page size or the sum of its allowances. Its stretches and their letters change only by an agreed split.
- No report is added for a month before the volume's first, or before the month of the split that made its stretch. The first month is never moved past a report.
- In an open volume, a stretch's allowance only goes down by an act of whoever is its editor at that moment. The stretch only changes hands if that editor agrees to a proposal, or if a chief hands it over. A chief can only hand over their own stretch, or one whose editor's account is disabled or gone.
- Only a chief makes or withdraws a proposal, only the editor that it was put to answers it, and it's closed if the stretch changes hands. It says truly who made and closed it, and when. Its terms never change, and nor does its answer.
- An agreement does exactly what was proposed, and never passes a stretch to someone who is disabled. It neither starts nor ends the 30-day wait below.
- A split neither makes nor loses a line or an entry. Both parts keep their used and reserved lines, and have no word that the old stretch didn't.
- A gift is handed back at most once, by the present editor of the stretch that received it, and for no more than was given. Its record says truly who did that, the lines and the time, and never changes.
- No stretch is given letters that share a word with another stretch of its volume. Case is ignored, but accented letters count as other letters that come after z, so É isn't within D–F.
- For 30 days (720 hours) after a chief takes a stretch from another editor, nobody but that editor can lower its allowance.
- After it gives lines, or its entries rise, a stretch still has all the lines in its reports as they then stand, accepted or not, or those that a report holds if they're more, and the minimum for each entry that isn't accepted yet.
- A stretch only gives lines if it has a report for last month in UTC, unless that month is before its first or all of its entries are reported.
- Lines that a chief has accepted or returned count as used until a chief accepts other figures for that report. Meanwhile it holds exactly the most lines that it has been returned with, however it's corrected, and can't be withdrawn while it holds any.
- The lines that a stretch has given and received are those of its granted requests, less what was handed back. Only the asker makes or withdraws a request, only the giver answers it, and an answer never changes. Each says truly who made it and when.
- In an open volume, each handover, revision of entries or correction of the title or first month saves exactly one record, with the old and new values, the chief and the time. An agreed proposal is its own record. No such record is made up, edited or removed.
- Each return of an accepted report saves such a record too, with the chief, the time, the stretch, the month and the figures that had been accepted.
- Only a stretch's editor hands in its reports. Only a chief accepts or returns one, and that doesn't alter its figures. A stretch's totals are the sums of its reports.
- Nobody is given a name that another member has, ignoring case and spaces at either end.
- Nobody is given a name, and no stretch is given new letters, with an invisible character inside. The function that finds one is only tested, on every character.
- A stretch asks another at most 20 times in a month, only a chief can take a report past 20 remarks, and a volume isn't given a first month before 1900. Working out a request's month is only tested.

For which letters or names match, the proofs trust Stet's `unicode.name_key`.

An *invisible character* is a control character, or one that Unicode lists as default-ignorable. White space and byte order marks at either end are ignored. This also refuses the joiners (U+200C and U+200D) that some scripts use, such as Persian and Sinhala, so such a name has to be typed without them.

**The limits that remain.** Tests play out an example of each of the first three.
- **After 30 days, the successor's consent is enough.** So a chief who disables an editor, takes the stretch and waits can then lower its entries and give its lines away. Each step is on record but the disabling.
- **The app knows only the figures that are reported.** An editor can leave out this month or an older one, or report too little for last month, give the lines away, and then put that right. A report that was never returned holds nothing, so until a chief decides on it, it can still be corrected or withdrawn to free its lines. A chief can accept too few lines or too many entries, even for their own stretch, and undo that after a gift. The history then shows the return. A chief can also stop a report from being due, by lowering the entries to those reported or moving the first month, and that's in the history too.
- **Names and letters can still look alike.** Only invisible characters are refused, so a Cyrillic В can be planned beside A–C. A record names an account, and the history shows that account's present name. Someone can copy a colleague's with a Cyrillic letter, or take one that has been given up or withdrawn, and namesakes who were already saved stay. It's only tested that a gift or a handing back is marked if the stretch's present editor didn't make it.
- **The rules cover changes, and not what an earlier release saved.** Only its sums are checked. A report that was returned under an earlier release holds at most the lines that had been accepted. Until it's returned again, its other lines can still be freed by correcting it, or by withdrawing it if it holds none. A return from before returns were recorded isn't in the history, and rows that were already past a limit stay. So do stretches that already overlapped, and a split of one has to leave out the shared letters. Names and letters with an invisible character stay too, and keep working. But both parts of a split need letters without one, which can leave such a stretch no way to be split.

**Proved of the arithmetic.** The entries and lines that the server looks up for a stretch are proved to be its saved ones. Gathering a volume's stretches, showing the answers, and a form's preview of a report, a gift or a handing back are only tested. The averages and overruns count only accepted reports, so lines that are waiting or returned don't show as overspent. That the screens say how many those are, and how many entries have no pace yet, is only tested.
- The lines allotted, given, gained and passed on that the server sends for a stretch's account are its saved ones, and add up to its allowance.
- A stretch's average so far is right to the nearest tenth of a line.
- The average left, for a stretch or a whole volume, is the longest that fits, to a tenth of a line. It's 0 if the lines are overspent, and there's none once every entry is accepted.
- A stretch's overrun is the fewest extra lines that would let the editor keep their pace. Until an entry is accepted, it's only what's overspent.
- A volume's overrun is the sum of its stretches'. It's never less than what the volume has overspent, and it's exact once every entry is accepted.
- The entries and lines that a volume counts as having no pace yet are exactly those of its stretches with no accepted entries, as its overrun takes them.
- The fewest and most lines that a split's form works out are exactly those that can go, its suggestion is the one in NOTES.md and is always among them, and the two parts that it previews add up to the stretch. That a split's letters aren't refused needlessly is only tested.
- A gift of no more than a stretch can spare leaves the minimum for its remaining entries, whichever of its reports the chief then accepts as they stand.

**Proved of single steps.**
- Each of these checks passes exactly what NOTES.md allows: the size of a gift or a handing back, a split's entries and lines, a report's month and figures, a revised number of entries, a corrected first month and a new name. It's only tested that each mutation gives its check the right values, and then lets a valid call through. So refusing a report for a future month, or with fewer lines than entries, is only tested.
- A proposal is saved with the terms that the chief entered, and declining or withdrawing one never agrees to it.
- An editor's wait to give from a stretch ends exactly 720 hours after it was last taken from someone else. Refusing requests meanwhile, and saying so on the screens, are only tested.
- A report is only called due if it's last month's, is missing, and is one that the stretch has to hand in.
- A gift or a handing back is recorded for the amount that the editor entered, and declining or withdrawing a request never grants it.

**Checked at run time, but not proved.** No more entries are reported than a stretch has, and only a chief sets someone else's name. The proofs about a volume's total also lean on checks that a gift stays within one volume, and that a planned stretch has no reports or gifts. Those about an agreement lean on checks that the stretch still has the editor and the letters that it had when the proposal was made. Unique indexes keep a stretch to one open proposal, one report for each month, and one open request to each other stretch.

**Only tested.** The screens and their drawings, that a report, a request or a correction is saved with what was entered, turning the records into the history's sentences with the letters of the time, what's on each desk, and who sees what.
- The function that opens a remark on a report is proved to do so only for its stretch's editor or a chief, and every mutation is proved to file a remark under its report's stretch. Tests look for leaks of remarks, requests, proposals, plans and email addresses in the replies to reads and writes, but not in their timing.
- src/model.tests compares the server with a plain model, over long runs of reports, gifts, handings back, revisions, splits and stretches that are passed on. It also reads each account, and the notes beside each overrun and average left, off the screens.
- A search of generated requests looks for a broken rule or a panic. It gets every mutation to save but two: joining, which is turned off, and setting a password, whose link works once. Each of those has a scene.
- test/earlier_data.py starts the built server on an earlier release's data, which has invisible characters in a name, in letters and in a proposal, and a returned report that holds nothing.
- Others cover races, lost replies, crashes and a volume of 3,120 reports that's split 500 times.

## Reading the code
- [NOTES.md](NOTES.md) has the rules.
- share/room.stet is a stretch's arithmetic, which both the page and the server use, share/split.stet is a split's, and share/outlook.stet is a volume's.
- src/ is the server. rows.stet has what's saved, state.stet enforces the rules in src/rules/ on every change, and access.stet says who may see and do what. Most of the other files export what the page calls.
- site/src/ is the page, which starts in app.stet.

The page uses Stet's look, data table, dialogs, toasts, tabs, menus, tooltips and icons. It leaves out the combobox, since a team fits in a plain select, and shortcuts, since most people come once a month. Stet has no part for charts, so those are drawn here.

After changing a saved type, run `stet accept` and commit saved/.

## Putting it online
Stet's pages are experimental, and `stet doc KNOWN.pages` lists their known bugs.

For a hosting service, run `stet release --verify --target x86_64-linux-gnu` and then `stet deploy docker`, which adds a Dockerfile and out/backup. Ship everything in out/, and give it these settings. `stet doc DEPLOY BACKUPS` has the rest.
- HOST=0.0.0.0 serves other machines, and PORT is 8080 by default. HOSTS lists the names that people call it by, separated by commas, such as notes.example.com or a router's nas.lan or nas.fritz.box. The server refuses any other, apart from an address or a local name such as localhost.
- STET_BEHIND_PROXY=https says that a proxy in front of it handles TLS. With no proxy, as on a local network, set it to `none`. Passwords and cookies then travel unencrypted.
- DATA is the folder that it saves in, which has to be on a disk that lasts. After the first start, set DATA_THERE=1, so that it won't start empty if that disk is missing. Back it up with `out/backup --from FOLDER --to NEW_FOLDER`, and never with cp.
- ADMIN_EMAIL and ADMIN_PASSWORD add a chief. Use an address that's yours, since its mail can reset the password. Chiefs can demote or disable each other. If no chief can sign in, a new address adds another.
- SMTP is the mail relay's HOST:PORT, and SMTP_LOGIN is user:password@HOST if it needs a login. MAIL_FROM is the sender's address, and SITE_URL is where a mail's links lead.
