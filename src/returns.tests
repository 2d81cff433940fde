// A returned report holds its lines until a chief accepts it.
import tasks
import test_tabs { css }
import server/scenarios { kill, start }
import ./main { play }
import ./reports
import ./team { Team, december_accepted, december_due, usual_split }

with scenarios

const none_to_spare = "You have 0 lines to spare."

test "a returned report's lines can't be given until the chief accepts other figures" {
  play(() => {
    team = december_due()
    Team { cy, bo, .. } = team
    request = bo.ask(cy, 1_200)
    team.send_back(cy.hand_in("2026-12", 50, 1_400))
    _ = cy.correct("2026-12", 0, 0)
    for lines in [1_200, 1] {
      expect cy.give(request, lines) fails e and e.message.contains(none_to_spare)
    }

    expect team.stretch("A–C").room.pending.lines == 1_400
    team.accept(cy.correct("2026-12", 50, 600))
    expect cy.give(request, 801) fails e and e.message.contains("You have 800 lines to spare.")
    cy.give(request, 800)
    expect team.stretches() == ["A–C Cy 200 1200", "D Bo 100 1800"]
  })
}

test "a returned report can't be withdrawn while it holds any lines" {
  play(() => {
    team = december_due()
    Team { cy, bo, .. } = team
    team.send_back(cy.hand_in("2026-12", 50, 1_400))
    if each(false, true) { _ = cy.correct("2026-12", 0, 0) }
    expect cy.withdraw(cy.report("2026-12")) fails e
      and e.message == "This report was returned, so correct it instead, to 0 if need be."

    team.send_back(bo.hand_in("2026-12", 0, 0))
    bo.withdraw(bo.report("2026-12"))
  })
}

test "a report counts as the most lines that it has been returned with" {
  play(() => {
    team = december_due()
    team.send_back(team.cy.hand_in("2026-12", 50, 600))
    team.send_back(team.cy.correct("2026-12", 50, 900))
    _ = team.cy.correct("2026-12", 50, 1_000)  // It isn't returned with these.
    report = team.cy.correct("2026-12", 50, 300)
    if each(false, true) {
      team.send_back(report)
      kill()
      start([])
    }

    room = team.stretch("A–C").room
    expect room.pending.lines == 900 and room.spare() == 300
  })
}

test "a report that was never returned holds nothing" {
  play(() => {
    team = december_due()
    _ = team.bo.hand_in("2026-12", 10, 500)
    report = team.bo.correct("2026-12", 10, 100)
    expect team.stretch("D").room.spare() == 500
    team.bo.withdraw(report)
    expect team.stretch("D").room.spare() == 600
  })
}

test "a returned report's lines don't leave by a split or by handing back a gift" {
  play(() => {
    team = december_accepted(is_cy_late: true)
    Team { cy, bo, dee, .. } = team
    gift = cy.ask(bo, 100)
    bo.give(gift, 100)
    proposal = team.propose(dee, usual_split())
    team.send_back(cy.hand_in("2026-12", 50, 1_300))
    _ = cy.correct("2026-12", 0, 0)
    expect cy.hand_back(gift, 1) fails e and e.message.contains(none_to_spare)
    expect cy.agree(proposal) fails e
      and e.message == "From 240 to 240 lines can go with 60 entries."
  })
}

test "of a return and a withdrawal that are sent at once, just one goes through" {
  play(() => {
    team = december_due()
    report = team.cy.hand_in("2026-12", 50, 1_400)
    simulate(only: [], () => {
      replies = tasks.map_index(2, i => match i {
        0 => team.chief.post_call(Server.reports.send_back(report, "Recount."))
        else => team.cy.client.post_call(Server.reports.withdraw(report))
      })

      expect replies.count(it => it.status() == 200) == 1
      held = team.chief.send(Server.reports.list(team.cy.stretch)).map(it => Int(it.report.held))
      expect held == if replies[0].status() == 200 { [1_400] } else { [] }
    })
  })
}

test "a returned report says what it holds, and has no button to withdraw it" with test_tabs {
  play(() => {
    team = december_due()
    holds = "Until it's accepted, this counts as at least 1,400 lines used."
    team.send_back(team.cy.hand_in("2026-12", 50, 1_400))
    tab = team.cy.client.open_tab("/")
    expect tab.is_visible(holds) and tab.texts(css(".report button")) == ["Correct"]

    _ = team.cy.correct("2026-12", 0, 0)
    tab.visit("/stretches/{team.cy.stretch}")
    expect tab.is_visible(holds) and tab.texts(css(".report button")) == ["Correct"]
    expect team.history().is_empty()
  })
}
