# Reviews

## 8 January 2027, after handing back was added
**No bug found.**

### What I tried
- **The built server.** Handing back as a visitor, the giver, a bystander and the chief, and with 0, 301, 1.5 and 10^19 lines. 25 races of two handings back, a gift and a split for the same spare lines, each of which had one winner. First months from 1899 to 10000, odd letters, and repeated invitations.
- **Its data.** It was the same after a kill, through a link, and with ADMIN_EMAIL set to a chief's, an editor's, an invited and a new address. A second server on the folder waits, and a journal that's cut in half is refused.
- **The page.** Forms that stay open while another tab gives, reports, corrects or withdraws a proposal, and past the month's end. A lost reply, a reload, two gifts in turn, amounts such as "1.200" and "１２", and a sorted table during splits. Its figures were exact at 10^15 lines over.
- **Size.** With 1,300 stretches that start in 1900, 1,525 reports with the longest notes, and 1,300 gifts handed back, no read that I timed took over 0.7 s.

I didn't try data from an earlier release, or a real mail relay.

### For the owner to decide
I saw each of these. None breaks README.md or NOTES.md, but each could hurt someone. The minimum is 4 lines throughout, and the worst come first.

1. **An editor can give away lines that the chief has already seen reported.** A–C has 200 entries and 2,000 lines. Cy hands in December with 50 entries in 1,400 lines, and has none to spare. The chief returns it. Cy corrects it to nothing, gives 1,200 lines, and corrects it back. A–C is left with 800 lines and has used 1,400, and the history shows only the gift. README.md names this limit. Should a report hold the most lines that it was handed in with, until the chief accepts it?
2. **A chief alone can still move lines that should stay.** The chief disables Cy, takes A and enables Cy again. Nothing is waiting on Cy's desk, and 30 days later the chief gives 600 of A's 1,000 lines. On their own stretch they needn't wait: they accept 100 entries in 100 lines, give 900 and return the report, which leaves 100 lines for 100 unwritten entries. README.md names both, and both show in the history. Should an editor be told on their desk that their stretch was taken?
3. **A gift that was a slip can't always go back.** Cy gives Bo 300 lines. Bo can't hand back 270 while December is due. Once Bo has reported 10 of D's 100 entries in 800 lines, only 140 can go, and handing those back would settle the gift. This is the open question in NOTES.md.
4. **Accented letters come after z, so some plans are judged wrongly for their language.** D–F and É open together, though a French dictionary has "école" in both. Ca–Cé is said to overlap Cf–Cz. The Danish Æ–Å and the Swedish Å–Ä are refused as backward. Is the app only for a–z?
5. **A stretch's account nets its gifts under one label.** Ann gives 300 lines to C and is given 100 by D–E. Her account says "Given to colleagues −200", and has no line for what she gained. Once 200 are handed back to her, it shows no gifts at all. The allowance is right. Should what was given and what was gained each have a line?
6. **Two screens don't say that a report is due.** With Cy's December missing, the volume's table marks A–C. But Bo's form for asking says "Can give 1,200", and A–C's account says "The most that can be given 1,200", with no mark. Both do say so during a 30-day wait.
7. **A name can be copied exactly as it looks.** Bo can take the name "Cy" followed by a zero-width space (U+200B), which can come along with pasted text. The same character before B lets that stretch open beside A–C. README.md says that names can look alike.
