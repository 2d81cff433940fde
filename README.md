# Room in the Dictionary

Editors report how much space their word histories took, and the app shows how short the rest must be to fit the printed volume.

A chief editor plans a volume, giving each stretch of the alphabet an editor, a number of entries and an allowance of lines, and then opens it. Each month the editors hand in their totals, and the chief accepts or returns them. Everyone sees the average length that's left and the overrun at the current pace, and an editor who needs more room asks a colleague for lines.

    ADMIN_EMAIL=you@example.com ADMIN_PASSWORD=… stet run --watch

Open http://127.0.0.1:8081, sign in as that chief, and invite your editors under People. With no mail settings, their links are printed in the terminal. That command and the tests need Node 22.15 or later, and the tests also need Chromium and Python 3.9.

## What's proved, and what's tested

    stet prove --thorough
    stet test --thorough --scripts

**Proved for every mutation.** These take the store's word that changes are saved whole and one at a time, which is why they hold when two requests are answered at once.
- An open volume's total never changes, and nor does the sum of its allowances.
- In an open volume, a stretch's allowance only goes down by an act of its own editor.
- After giving, an editor still has all the lines in their reports, and the minimum for each entry that isn't accepted yet.
- The lines that a stretch has given and received are those of its granted requests. Only the asker makes or withdraws a request, only the giver answers it, and an answer never changes.
- Only a stretch's editor hands in its reports. Only a chief accepts or returns one, and that doesn't alter its figures. A stretch's totals are the sums of its reports.
- Only a chief plans a volume.

**Proved of the arithmetic,** for one stretch. Giving it the right figures and showing its answers are only tested.
- Unless the allowance is overspent, the average left is the longest that fits, to a tenth of a line.
- Once an entry has been accepted, the overrun is the fewest extra lines that would let the editor keep their pace.
- The test of a gift's size passes exactly when it's no more than was asked for and can be spared. Whichever of the giver's pending reports are then accepted, their remaining entries keep the minimum.

**Checked on every change, but not proved.** A volume only opens when its allowances equal its total. No more entries are reported than a stretch has. A stretch isn't taken from an editor whose account is enabled.

**Only tested.** The screens and their drawings, a whole volume's figures, overlapping stretches, which months may be reported, and who sees what. For that last, the function that opens a remark on a report is proved to do so only for its stretch's editor or a chief, and tests look for leaks of remarks, requests and plans. Others cover races, lost replies, crashes and a volume of 3,120 reports.

## Reading the code
- [NOTES.md](NOTES.md) has the rules, and the open questions.
- share/room.stet is the arithmetic, which both the page and the server use.
- src/ is the server. rows.stet has what's saved, state.stet enforces rules.stet and sums.stet on every change, and access.stet says who may see and do what. Most of the other files export what the page calls.
- site/src/ is the page, which starts in app.stet.

The page uses Stet's look, data table, dialogs, toasts, tabs, menus, tooltips and icons. It leaves out the combobox, since a team fits in a plain select, and shortcuts, since most people come once a month. Stet has no part for charts, so those are drawn here.

After changing a saved type, run `stet accept` and commit saved/.

## Putting it online
Stet's pages are experimental, and `stet doc KNOWN.pages` lists their known bugs.

For a hosting service, run `stet release --verify --target x86_64-linux-gnu` and then `stet deploy docker`, which adds a Dockerfile and out/backup. Ship everything in out/, and give it these settings. `stet doc DEPLOY BACKUPS` has the rest.
- HOST=0.0.0.0 serves other machines, and PORT is 8080 by default. HOSTS lists the names that people call it by, separated by commas, such as notes.example.com or a router's nas.lan or nas.fritz.box. The server refuses any other, apart from an address or a local name such as localhost.
- STET_BEHIND_PROXY=https says that a proxy in front of it handles TLS. With no proxy, as on a local network, set it to `none`. Passwords and cookies then travel unencrypted.
- DATA is the folder that it saves in, which has to be on a disk that lasts. After the first start, set DATA_THERE=1, so that it won't start empty if that disk is missing. Back it up with `out/backup --from FOLDER --to NEW_FOLDER`, and never with cp.
- ADMIN_EMAIL and ADMIN_PASSWORD add a chief. Use an address that's yours, since its mail can reset the password. Chiefs can demote or disable each other. If no chief can sign in, a new address adds another.
- SMTP is the mail relay's HOST:PORT, and SMTP_LOGIN is user:password@HOST if it needs a login. MAIL_FROM is the sender's address, and SITE_URL is where a mail's links lead.
