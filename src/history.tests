import test_tabs { css }
import server/scenarios { kill, start }
import ../share/terms { Figures }
import ./main { play }
import ./reports
import ./team { Pair, pair, set_clock }

with scenarios

test "the return of an accepted report goes in the history, without its reason, and stays" {
  play(() => {
    team = pair(is_chiefs: true)
    Pair { chief, volume, bo, .. } = team
    own = team.chief_on_a()
    chief.send(Server.reports.accept(own.hand_in("2027-01", 100, 100)))
    own.give(bo.ask(own, 900), 900)
    chief.send(Server.reports.send_back(own.report("2027-01"), "recount"))

    events = bo.client.send(Server.history.list(volume))
    expect events.map(it => it.text) == [
      "Chief editor returned A's report for January 2027, which had been accepted with 100 entries in 100 lines.",
      "Chief editor gave 900 lines from A to B.",
    ]
    expect not bo.client.post_call(Server.history.list(volume)).contains("recount")

    chief.send(
      Server.reports.correct(own.report("2027-01"), Figures { entries: 10, lines: 50 }, "")
    )
    expect bo.client.send(Server.history.list(volume)) == events
    chief.send(Server.reports.send_back(bo.hand_in("2027-01", 5, 50), "recount"))
    expect bo.client.send(Server.history.list(volume)) == events
  })
}

test "each return has its own record, which outlasts a restart and the report itself" {
  play(() => {
    Pair { chief, cy, bo, .. } = pair()
    chief.send(Server.reports.accept(cy.hand_in("2027-01", 1, 9)))
    chief.send(Server.reports.send_back(cy.report("2027-01"), "recount"))
    cy.client.send(
      Server.reports.correct(cy.report("2027-01"), Figures { entries: 0, lines: 0 }, "")
    )
    chief.send(Server.reports.accept(cy.report("2027-01")))
    chief.send(Server.reports.send_back(cy.report("2027-01"), "recount"))
    cy.client.send(Server.reports.withdraw(cy.report("2027-01")))  // It holds no lines.
    kill()
    start([])

    expect bo.client.send(Server.history.of_stretch(cy.stretch)).map(it => it.text) == [
      "Chief editor returned A's report for January 2027, which had been accepted with 0 entries in 0 lines.",
      "Chief editor returned A's report for January 2027, which had been accepted with 1 entry in 9 lines.",
    ]
    expect bo.client.send(Server.history.of_stretch(bo.stretch)).is_empty()
  })
}

test "a chief is told that a return will be on record, and the team sees when it was"
    with test_tabs {
  play(() => {
    Pair { chief, volume, cy, bo } = pair()
    chief.send(Server.reports.accept(cy.hand_in("2027-01", 10, 120)))
    set_clock("2027-01-09T15:04:00Z")
    office = chief.open_tab("/stretches/{cy.stretch}")
    office.click("Return A, January 2027")
    expect office.has_text(css("dialog"), "its return and its figures go in the history")
    office.type("What should change?", "recount")
    office.click("Return it")

    tab = bo.client.open_tab("/volumes/{volume}")
    expect tab.texts(css(".history p, .history small")) == [
      "Chief editor returned A's report for January 2027, which had been accepted with 10 entries in 120 lines.",
      "Jan 9, 2027, 3:04 PM",
    ]
  })
}
