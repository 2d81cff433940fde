# Room in the Dictionary

This web app helps a dictionary's editors fit their work into a printed volume. They report how much space their word histories took, and it shows how short the rest must be.

A chief editor plans a volume by dividing the alphabet into *stretches*, each with an editor, a number of entries and an allowance of lines. Every month the editors hand in their totals, and the chief accepts or returns them. An editor who needs more room asks a colleague for lines, and can hand back those that aren't needed. The chief can also propose that someone take over a stretch, or split off a part of it, and its editor agrees or declines.

## Try it
You need Stet, and Node 22.15 or later. Start the server from this folder:

    ADMIN_EMAIL=chief@example.com ADMIN_PASSWORD=a-long-enough-password stet run --watch

1. **Sign in.** Open http://127.0.0.1:8081, and use that address and password. You are the chief.
2. **Invite an editor.** Under People, invite Cy at cy@example.com. No mail is set up, so Cy's link is printed in the terminal. Open it in a private window, choose a password such as `another-long-password`, and sign in there as Cy.
3. **Plan a volume.** As the chief, go to Volumes and press *Plan a volume*. Call it Volume I, with 3000 lines in all, 100 on a page, a minimum of 4 for an entry, and this month (in UTC) as its first.
4. **Share it out.** Add a stretch from A through C for Cy, with 200 entries and 2000 lines. Add one from D through D for yourself, with 100 entries and 1000 lines. Press *Open the volume*, and confirm.
5. **Hand in a report.** On Cy's desk, press *Hand in a month*, and hand in 50 entries and 600 lines.
6. **Accept it.** On the chief's desk, press *Accept*. Cy's desk now says that the remaining 150 entries have **9.3 lines each**. Entries have averaged 12.0 lines so far, and at that pace A–C will end **400 lines over**.
7. **Ask for room.** As Cy, press *Open the stretch* and then *Ask for lines*. Choose D, and ask for 300.
8. **Give it.** On the chief's desk, press *Give lines* and then *Give them*. Cy now has **11.3 lines each**, and is **100 lines over**. The volume still has 3,000 lines, and its history shows the gift.

src/readme.tests follows these steps. The app saves your work in the folder data/. To start again, stop the server and delete that folder.

## What is proved, and what is only tested
These two commands check everything. The tests also need Chromium and Python 3.9.

    stet prove --thorough
    stet test --thorough --scripts

### Proved
The following hold for every change that the server can make. The proofs trust that Stet's store saves changes whole and one at a time, which is why they also hold when two requests are answered at once. A stretch *gives lines* by a gift, a split or handing back a gift.
- **An open volume's total never changes,** and its allowances always add up to it. Only a chief plans a volume, and it opens only if each stretch has the minimum for all of its entries.
- **Lines leave a stretch only by its editor's own act.** A chief can hand over a stretch only if it's their own, or if its editor is disabled or gone. For 30 days after a stretch is taken, nobody but that editor can give its lines.
- **A stretch that gives lines keeps enough.** It still has all the lines that it has reported, and the minimum for each entry that isn't accepted yet. Lines that a chief has accepted or returned count as used until a chief accepts other figures. A stretch gives nothing while last month's report is due.
- **Everything is answered once.** Only the editor who was asked answers a request or a proposal. A gift moves the amount that its editor entered, and is handed back at most once, for no more than was given. An agreement does exactly what was proposed, and a split neither makes nor loses a line or an entry.
- **Reports belong to their editors.** Only a stretch's editor hands one in, only a chief accepts or returns it, and a chief can't alter its figures. No report is added for a month before its stretch's first, and a stretch's totals are the sums of its reports.
- **The records are whole and true.** Once a volume is open, each gift, handing back, agreement, handover, revision of entries, correction of a volume and return of an accepted report is saved with who did it and when, and is never altered.
- **New names and letters are distinct.** Nobody is given another member's name, no stretch is given letters that share a word with another of its volume, and neither is given an invisible character. The proofs trust Stet to say which names or letters match, and finding an invisible character is only tested, on every character.
- **The quotas in NOTES.md hold,** though working out which month a request falls in is only tested.

The arithmetic is proved too.
- The average left is the longest that fits, to a tenth of a line. A stretch's overrun is the fewest extra lines that would let its editor keep their pace, and a volume's is the sum of its stretches'.
- The figures that the server sends for a stretch's account are its saved ones, and add up to its allowance.
- The range of lines that's worked out for a split is exactly what can go, and the suggestion is always within it.
- The checks on the size of a gift, a handing back or a split, on a report's month and figures, on revised entries, on a corrected first month and on a new name each pass exactly what the rules allow.
- The end of a 30-day wait is worked out exactly. Refusing requests until then is only tested.

### Only tested
- **The screens** are only tested, including their drawings, their previews, the notes beside their figures and the history's sentences. So is gathering a volume's stretches for the arithmetic.
- **That a valid call goes through** is only tested. So is that each call gives its checks the right values, such as the current month, and that a report, a request or a correction is saved with what was entered. src/model.tests compares the server with a plain model over long runs.
- **Who sees what** is only tested, by searching replies for other people's remarks, requests, proposals, plans and email addresses. Their timing isn't examined. One part is proved: a remark on a report is opened only for its stretch's editor or a chief.
- **Races, lost replies and crashes** are played out in simulations. Scripts run the built server on an earlier release's data, and on a volume of 3,120 reports that's split 500 times.

A few rules aren't proved, but are checked on every call. No more entries are reported than a stretch has, only a chief sets someone else's name, and a stretch has at most one report for a month, one open proposal and one open request to each colleague's stretch. The proofs also lean on checks that a gift stays within one volume, that a planned stretch has no reports or gifts, and that a proposal's stretch still has the same editor and letters.

## Known limits
- **After 30 days, the successor's consent is enough.** So a chief who disables an editor, takes the stretch and waits can then lower its entries and give its lines away. Each step is on record but the disabling.
- **The app knows only the figures that are reported.** An editor can leave out this month or an older one, or report too little, give the lines away, and then put that right. Until a chief decides on a report, it can be corrected or withdrawn to free its lines. A chief can accept wrong figures, even for their own stretch, and return the report after a gift. A chief can also stop a report from being due, by lowering the entries or moving the first month. The history shows that return and those changes.
- **Names and letters can still look alike.** A Cyrillic В can be planned beside A–C, and someone can copy a colleague's name with a Cyrillic letter, or take one that has been given up. The history shows each account's present name.
- **The alphabet is a to z.** Accented letters come after z, so É isn't within D–F.
- **Some scripts lose their joiners.** An invisible character is a control character or one that Unicode lists as default-ignorable, apart from white space and byte order marks at either end. That includes U+200C and U+200D, so a Persian or Sinhala name has to be typed without them.
- **The rules cover changes, and not what an earlier release saved,** of which only the sums are checked. Old namesakes, overlaps and rows that were past a limit stay, and a split has to leave out any shared letters. An old return may be missing from the history. Its report holds at most the lines that had been accepted, so the rest can be freed until it's returned again.
- **A name or a stretch that was saved with an invisible character stays as it is,** and keeps working. But both parts of a split need letters without one, so such a stretch may only be able to be passed on whole.

## Reading the code
[NOTES.md](NOTES.md) has the rules in full, and [AGENTS.md](AGENTS.md) says how to make a change.
- share/ has what both the server and the page use. room.stet is a stretch's arithmetic, outlook.stet is a volume's, split.stet is a split's, and giving.stet says what stops a stretch from giving.
- src/ is the server. rows.stet has what's saved, and access.stet says who may see and do what. src/rules/ has the rules by subject, and state.stet applies them to every change. Most of the other files export what the page calls.
- site/src/ is the page, which starts in app.stet.

The page uses Stet's look, data table, dialogs, toasts, tabs, menus, tooltips and icons. It leaves out the combobox, since a team fits in a plain select, and shortcuts, since most people come once a month. Stet has no part for charts, so those are drawn here.

After changing a saved type, run `stet accept` and commit saved/.

## Putting it online
Stet's pages are experimental, and `stet doc KNOWN.pages` lists their known bugs.

For a hosting service, run `stet release --verify --target x86_64-linux-gnu` and then `stet deploy docker`, which adds a Dockerfile and out/backup. Ship everything in out/, and give it these settings. `stet doc DEPLOY BACKUPS` has the rest.
- HOST=0.0.0.0 serves other machines, and PORT is 8080 by default. HOSTS lists the names that people call it by, separated by commas, such as notes.example.com or a router's nas.lan or nas.fritz.box. The server refuses any other, apart from an address or a local name such as localhost.
- STET_BEHIND_PROXY=https says that a proxy in front of it handles TLS. With no proxy, as on a local network, set it to `none`. Passwords and cookies then travel unencrypted.
- DATA is the folder that it saves in, which has to be on a disk that lasts. After the first start, set DATA_THERE=1, so that it won't start empty if that disk is missing. Back it up with `out/backup --from FOLDER --to NEW_FOLDER`, and never with cp.
- ADMIN_EMAIL and ADMIN_PASSWORD add a chief. Use an address that's yours, since its mail can reset the password. Chiefs can demote or disable each other. If no chief can sign in, a new address adds another.
- SMTP is the mail relay's HOST:PORT, and SMTP_LOGIN is user:password@HOST if it needs a login. MAIL_FROM is the sender's address, and SITE_URL is where a mail's links lead.
