// What stops a stretch from giving, when more than one thing does. waits.tests and due.tests take
// one at a time.
import test_tabs { BrowserTab, css }
import server/scenarios
import ./main { play }
import ./team { Editor, Team, december_due, usual_split }

with scenarios

const the_wait =
  "A–C was taken from its editor, so it can give nothing until 7 February 2027, 12:00 UTC."

test "a wait is named before a due report, and only a wait makes the figure 0" with test_tabs {
  play(() => {
    team = december_due()
    Team { volume, cy, bo, dee, .. } = team
    request = bo.ask(cy, 100)
    team.take_from(cy, dee.id)
    proposal = team.propose(bo, usual_split())

    tab = dee.client.open_tab("/volumes/{volume}")
    expect tab.texts(css("td")).chunks(8).map(it => it[6]) == ["0 Report due", "600 Report due"]
    tab.visit("/")
    expect tab.texts(css(".request > .row > *")) == ["Decline", "You can't give yet."]
    expect tab.texts(css(".proposal .alert"))
      == [the_wait, "It can't be split until its report for December 2026 is handed in."]
    expect dee.give(request, 101) fails e and e.message == the_wait
    expect dee.agree(proposal) fails e and e.message == the_wait
  })
}

test "a due report is named before an amount that's too large, and that before too few to spare" {
  play(() => {
    Team { cy, bo, .. } = december_due()
    request = bo.ask(cy, 300)
    expect cy.give(request, 1_300) fails e
      and e.message == "Hand in your report for December 2026 before you give lines."
    _ = cy.hand_in("2026-12", 0, 0)
    expect cy.give(request, 1_300) fails e and e.message == "They only asked for 300 lines."

    cy.give(request, 300)
    _ = bo.hand_in("2026-12", 10, 900)
    expect bo.hand_back(request, 301) fails e and e.message == "The gift was only 300 lines."
    expect bo.hand_back(request, 1) fails e
      and e.message
        == "You have 0 lines to spare. The rest are used, or reserved for unwritten entries."
  })
}

test "the form for asking lists those with lines to spare, even with a report due" with test_tabs {
  play(() => {
    Team { cy, bo, .. } = december_due()
    _ = bo.hand_in("2026-12", 10, 600)
    cys = begin_asking(cy)
    expect cys.count(css(".givers label")) == 0 and cys.is_visible("Nobody has any lines to spare.")
    bos = begin_asking(bo)
    expect bos.texts(css(".givers :is(b, small)")) == ["A–C", "Can give 1,200"]
    expect not bos.is_disabled("A–C, Cy")
  })
}

fn begin_asking(editor: Editor) -> BrowserTab {
  tab = editor.requests_tab()
  tab.click("Ask for lines")
  tab
}
