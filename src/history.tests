import calls { Seen }
import tasks
import test_tabs { css }
import server/scenarios { kill, start }
import ./main { play }
import ./proposals
import ./reports
import ./requests
import ./stretches
import ./team { Team, december_accepted, halves, set_clock, usual_split }

with scenarios

test "the return of an accepted report goes in the history, without its reason, and stays" {
  play(() => {
    team = halves(is_chiefs: true)
    Team { volume, bo, .. } = team
    own = team.chief_as_editor().on(team.cy.stretch)
    team.accept(own.hand_in("2027-01", 100, 100))
    own.give(bo.ask(own, 900), 900)
    team.send_back(own.report("2027-01"), "recount")

    events = bo.client.send(Server.history.list(volume))
    expect events.map(it => it.text) == [
      "Chief editor returned A's report for January 2027, which had been accepted with 100 entries in 100 lines.",
      "Chief editor gave 900 lines from A to B.",
    ]
    expect not bo.client.post_call(Server.history.list(volume)).contains("recount")

    _ = own.correct("2027-01", 10, 50)
    expect bo.client.send(Server.history.list(volume)) == events
    team.send_back(bo.hand_in("2027-01", 5, 50), "recount")
    expect bo.client.send(Server.history.list(volume)) == events
  })
}

test "each return has its own record, which outlasts a restart and the report itself" {
  play(() => {
    team = halves()
    Team { cy, bo, .. } = team
    team.accept(cy.hand_in("2027-01", 1, 9))
    team.send_back(cy.report("2027-01"), "recount")
    team.accept(cy.correct("2027-01", 0, 0))
    team.send_back(cy.report("2027-01"), "recount")
    cy.withdraw(cy.report("2027-01"))  // It holds no lines.
    kill()
    start([])

    expect bo.client.send(Server.history.of_stretch(cy.stretch)).map(it => it.text) == [
      "Chief editor returned A's report for January 2027, which had been accepted with 0 entries in 0 lines.",
      "Chief editor returned A's report for January 2027, which had been accepted with 1 entry in 9 lines.",
    ]
    expect bo.client.send(Server.history.of_stretch(bo.stretch)).is_empty()
  })
}

test "a chief is told that a return will be on record, and the team sees when it was"
    with test_tabs {
  play(() => {
    team = halves()
    Team { chief, volume, cy, bo, .. } = team
    team.accept(cy.hand_in("2027-01", 10, 120))
    set_clock("2027-01-09T15:04:00Z")
    office = chief.open_tab("/stretches/{cy.stretch}")
    office.click("Return A, January 2027")
    expect office.has_text(css("dialog"), "its return and its figures go in the history")
    office.type("What should change?", "recount")
    office.click("Return it")

    tab = bo.client.open_tab("/volumes/{volume}")
    expect tab.texts(css(".history p, .history small")) == [
      "Chief editor returned A's report for January 2027, which had been accepted with 10 entries in 120 lines.",
      "Jan 9, 2027, 3:04 PM",
    ]
  })
}

const usual_event = "Chief editor proposed that A–C be split, and Cy agreed. Cy kept A–B, and Dee took C, with 60 entries and 560 lines."

test "a split shows under both parts, and the old one keeps its gifts and remarks, after a restart too" {
  play(() => {
    team = december_accepted()
    Team { cy, bo, dee, .. } = team
    cy.give(bo.ask(cy, 100), 100)
    proposal = team.propose(dee, usual_split())
    set_clock("2027-01-09T15:04:00Z")
    cy.agree(proposal)
    if each(false, true) {
      kill()
      start([])
    }

    [kept, passed] = ["A–B", "C"].map(it => team.stretch(it)) else panic("there are two parts")
    events = dee.client.send(Server.history.of_stretch(kept.id))
    expect events.map(it => it.text) == [usual_event, "Cy gave 100 lines from A–C to D."]
    expect wording.moment(events[0].at) == "9 January 2027, 15:04 UTC"
    expect dee.client.send(Server.history.of_stretch(passed.id)) == events[..1]
    expect team.history().size == 2 and kept.room.allowance == 1_340

    expect dee.client.send(Server.reports.list(passed.id)).is_empty()
    expect dee.client.send(Server.requests.list(passed.id)).is_empty()
    expect [cy, dee].map(it => it.client.send(Server.reports.list(kept.id))[0].remarks.size)
      == [1, 0]
  })
}

test "every kind of event keeps the letters that its stretches had then" {
  play(() => {
    team = december_accepted()
    Team { chief, cy, bo, dee, .. } = team
    request = bo.ask(cy, 7)
    chief.send(Server.stretches.revise_entries(cy.stretch, Seen.of(200), 201))
    bo.give(cy.ask(bo, 5), 5)
    cy.agree(team.propose(dee, usual_split()))
    cy.give(request, 7)
    team.send_back(cy.report("2026-12"))
    cy.agree(team.propose(cy, usual_split(kept: "B", passed: "A", entries: 1, lines: 4)))
    chief.send(Server.stretches.revise_entries(cy.stretch, Seen.of(140), 139))
    expect team.history().reversed() == [
      "Chief editor changed A–C from 200 to 201 entries.",
      "Bo gave 5 lines from D to A–C.",
      usual_event,
      "Cy gave 7 lines from A–B to D.",
      "Chief editor returned A–B's report for December 2026, which had been accepted with 50 entries in 600 lines.",
      "Chief editor proposed that A–B be split, and Cy agreed. Cy kept B, and Cy took A, with 1 entry and 4 lines.",
      "Chief editor changed B from 140 to 139 entries.",
    ]
  })
}

test "a gift at the same moment as a split has the letters that fit its place in the history" {
  play(() => {
    team = december_accepted()
    (request, proposal) = (team.bo.ask(team.cy, 7), team.propose(team.dee, usual_split()))
    calls = [Server.requests.give(request, 7, ""), Server.proposals.agree(proposal)]
    first = each(0, 1)
    simulate(only: [], () => {
      _ = tasks.map_index(2, i => team.cy.client.send(calls[(first + i) % 2]))
      expect team.history() == [usual_event, "Cy gave 7 lines from A–C to D."]
        or team.history() == ["Cy gave 7 lines from A–B to D.", usual_event]
    })
  })
}
