# Reviews
The owner has settled all twelve questions below, which describe the program as it was then. Numbers 1, 5, 7, 8, 9 and 11 were changed, and the rest stay as they are. NOTES.md has today's rules.

## 8 January 2027, after handing back was added
**No bug found.**

### What I tried
- **The built server.** Handing back as a visitor, the giver, a bystander and the chief, and with 0, 301, 1.5 and 10^19 lines. 25 races of two handings back, a gift and a split for the same spare lines, each of which had one winner. First months from 1899 to 10000, odd letters, and repeated invitations.
- **Its data.** It was the same after a kill, through a link, and with ADMIN_EMAIL set to a chief's, an editor's, an invited and a new address. A second server on the folder waits, and a journal that's cut in half is refused.
- **The page.** Forms that stay open while another tab gives, reports, corrects or withdraws a proposal, and past the month's end. A lost reply, a reload, two gifts in turn, amounts such as "1.200" and "１２", and a sorted table during splits. Its figures were exact at 10^15 lines over.
- **Size.** With 1,300 stretches that start in 1900, 1,525 reports with the longest notes, and 1,300 gifts handed back, no read that I timed took over 0.7 s.

I didn't try data from an earlier release, or a real mail relay.

### For the owner to decide
I saw each of these. None breaks README.md or NOTES.md, but each could hurt someone. The minimum is 4 lines throughout, and the worst come first.

1. **An editor can give away lines that the chief has already seen reported.** A–C has 200 entries and 2,000 lines. Cy hands in December with 50 entries in 1,400 lines, and has none to spare. The chief returns it. Cy corrects it to nothing, gives 1,200 lines, and corrects it back. A–C is left with 800 lines and has used 1,400, and the history shows only the gift. README.md names this limit. Should a report hold the most lines that it was handed in with, until the chief accepts it?
2. **A chief alone can still move lines that should stay.** The chief disables Cy, takes A and enables Cy again. Nothing is waiting on Cy's desk, and 30 days later the chief gives 600 of A's 1,000 lines. On their own stretch they needn't wait: they accept 100 entries in 100 lines, give 900 and return the report, which leaves 100 lines for 100 unwritten entries. README.md names both, and both show in the history. Should an editor be told on their desk that their stretch was taken?
3. **A gift that was a slip can't always go back.** Cy gives Bo 300 lines. Bo can't hand back 270 while December is due. Once Bo has reported 10 of D's 100 entries in 800 lines, only 140 can go, and handing those back would settle the gift. This is the open question in NOTES.md.
4. **Accented letters come after z, so some plans are judged wrongly for their language.** D–F and É open together, though a French dictionary has "école" in both. Ca–Cé is said to overlap Cf–Cz. The Danish Æ–Å and the Swedish Å–Ä are refused as backward. Is the app only for a–z?
5. **A stretch's account nets its gifts under one label.** Ann gives 300 lines to C and is given 100 by D–E. Her account says "Given to colleagues −200", and has no line for what she gained. Once 200 are handed back to her, it shows no gifts at all. The allowance is right. Should what was given and what was gained each have a line?
6. **Two screens don't say that a report is due.** With Cy's December missing, the volume's table marks A–C. But Bo's form for asking says "Can give 1,200", and A–C's account says "The most that can be given 1,200", with no mark. Both do say so during a 30-day wait.
7. **A name can be copied exactly as it looks.** Bo can take the name "Cy" followed by a zero-width space (U+200B), which can come along with pasted text. The same character before B lets that stretch open beside A–C. README.md says that names can look alike.

## 8 January 2027, a second look
**No bug found.** The code is as the review above saw it, so I looked where that one didn't.

### What I tried
- **Earlier releases.** I built all five, saved reports, gifts, requests, a handover and an invitation with each, and started today's server on that data. It all read back the same, and I could then split a stretch, answer an old request and hand back an old gift. Old namesakes, overlaps and a first month in the year 27 did no harm. Each old build then refused the upgraded data, and lost none of it.
- **Mail, through a small SMTP relay of my own.** Refused, deferred and stalled mails among good ones, odd addresses, and a kill while the relay was down. The good ones all arrived with links that worked, and the deferred one came after five minutes. The link that `stet run --watch` prints works too.
- **Other races,** 60 times each. Two chiefs demoted each other, two editors took one name, a report was accepted, returned, corrected and withdrawn, a proposal was agreed to, declined and withdrawn, and a plan was opened while it changed. No two calls that conflict both went through.
- **The page in Chromium.** Planning and opening a volume, a split's form, a double click on Accept, Back with a form open and after signing out, demotion with a screen open, a phone's width, and 200 random steps each as the chief and two editors. In a German or French browser, "1,000" is refused as unclear, and isn't taken for 1. With 3,121 reports waiting, the desk loaded in 5 s and each Accept took under a second.
- **Scenes.** A full or failing disk during a split, and a session that ends under a half-typed report. If the clock goes back an hour, the history keeps the right letters, but is in the order of the clock's times.

I didn't try a relay with TLS or a login, or a backup. `stet release --verify` built a release, but this copy of Stet lacks the tools for verifying it and for `stet deploy docker`.

### For the owner to decide
I saw each of these, and none breaks README.md or NOTES.md. The numbers go on from the list above, and the worst come first. A–C is Cy's, with 200 entries and 2,000 lines, and D is Bo's, with 100 entries and 1,000 lines.

8. **A volume's overrun can vanish though nobody has written any shorter.** Cy has 50 entries accepted in 600 lines and Bo has none, so the volume is "400 lines over". Bo gives Cy 400 lines, and it says "An exact fit". It says the same if, instead, Cy agrees to split off 149 entries and 1,388 lines and edits both parts. NOTES.md takes a stretch with no accepted entries to fill its allowance, however small that is. Should the volume's figure say how many entries have no pace yet, or should a part begin with its old stretch's pace?
9. **Returning an accepted report takes away the warning that its stretch won't fit.** With 50 entries accepted in 1,900 lines, A–C says "0.6 lines each" and "5,600 lines over". The chief returns the report, and it says "10.0 lines each" and "No pace yet", though its account still holds the 1,900 lines. The chief can't accept it again until Cy hands it in again. README.md says that only accepted reports count. Should the screen say that the figure leaves some out?
10. **A mistyped invitation freezes a stretch for 30 days.** The chief invites Eve at eve@exmaple.com, gives her A–C and opens the volume. The invitation can't be deleted while it has a stretch, and it holds the name Eve. So the chief invites her under another name, disables the first account and hands the stretch over. A–C "was taken from its editor", and can give nothing for 30 days, though nobody ever signed in to that account. Should rule 10 apply to an invitation that was never accepted?
11. **An editor can garble their lines in the history.** Cy gives 120 lines and then adds a right-to-left override (U+202E) to their name. Everyone now sees "Cy.D ot A morf senil 021 evag". The saved record is right. As with 7, should a name be refused if it has invisible characters?
12. **A planned stretch can't be edited while its editor is disabled.** Its form still shows that editor as chosen, but changing only its entries is refused with "Choose an editor who is still on the team." NOTES.md lets such a plan open. Should the editor only be checked when they're changed?
