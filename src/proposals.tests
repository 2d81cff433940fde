import tasks
import test_tabs { css }
import server/scenarios { becomes_true }
import ./account { signed_in }
import ./desk
import ./main { play }
import ./people { invited }
import ./reports
import ./team { Editor, Team, december_accepted, planning, set_clock }

with scenarios

const untouched: List<Text> = ["A–C Cy 200 2000", "D Bo 100 1000"]

fn Editor.sees_proposal(self, stretch: Str) -> Bool {
  @client.send(Server.proposals.open_for(stretch)) is not none
}

test "a whole stretch goes with its reports and requests, and starts no wait" {
  play(() => {
    team = december_accepted()
    Team { cy, bo, .. } = team
    (request, proposal, dee) = (bo.ask(cy, 100), team.propose(team.dee), team.dee.on(cy.stretch))
    expect team.stretches() == untouched and team.history().is_empty()
    cy.agree(proposal)

    [december] = dee.client.send(Server.reports.list(dee.stretch)) else panic("expected one report")
    expect december.remarks.map(it => it.text) == ["A slow start."]
    dee.give(request, 100)
    expect cy.hand_in("2027-01", 1, 9) fails e and e.kind is :forbidden
    expect cy.agree(proposal) fails e and e.message == "This proposal has already been answered."
    expect team.stretches() == ["A–C Dee 200 1900", "D Bo 100 1100"]
    expect team.history() == [
      "Dee gave 100 lines from A–C to D.",
      "Chief editor proposed that A–C pass from Cy to Dee, and Cy agreed.",
    ]
  })
}

test "only its editor answers a proposal, and only chiefs and its editor see it" {
  play(() => {
    team = december_accepted()
    Team { chief, cy, bo, dee, .. } = team
    expect cy.client.send(Server.proposals.propose(cy.stretch, dee.id, none)) fails e
      and e.kind is :forbidden
    proposal = team.propose(dee)
    expect [cy, bo, dee].map(it => it.sees_proposal(cy.stretch)) == [true, false, false]
    for answer in [Server.proposals.agree(proposal), Server.proposals.decline(proposal)] {
      expect chief.send(answer) fails e and e.message == "Only the editor of A–C can do that."
      expect dee.client.send(answer) fails e and e.kind is :not_found
    }

    expect cy.client.send(Server.proposals.withdraw(proposal)) fails e and e.kind is :forbidden
    invited("Eve", :chief).0.send(Server.proposals.withdraw(proposal))
    expect cy.agree(proposal) fails e and e.message == "This proposal has been withdrawn."
    expect team.stretches() == untouched and team.history().is_empty()
  })
}

test "a whole stretch is proposed for a different editor who is on the team, one at a time" {
  play(() => {
    team = december_accepted()
    Team { chief, cy, bo, dee, .. } = team
    expect team.propose(cy) fails e and e.message == "Cy already edits A–C."
    chief.send(Server.people.set_disabled(bo.id, true))
    expect team.propose(each(bo, Editor { ..bo, id: "nobody" })) fails e and e.kind is :invalid
    _ = team.propose(dee)
    expect team.propose(dee) fails e and e.message.starts_with("A–C already has a proposal.")
  })
}

test "a stretch of a plan has no proposals" {
  play(() => {
    team = planning()
    expect team.chief.send(Server.proposals.propose(team.cy.stretch, team.bo.id, none)) fails e
      and e.kind is :not_found
  })
}

test "a whole stretch goes even with a report due, and a chief answers for their own" {
  play(() => {
    team = december_accepted(is_cy_late: true)
    chief = team.chief_as_editor()
    team.cy.agree(team.propose(chief))
    proposal = team.propose(team.dee)
    expect team.stretches()[0] == "A–C Chief editor 200 2000"
    chief.agree(proposal)
    expect team.stretches()[0] == "A–C Dee 200 2000"
  })
}

test "passing on a whole stretch doesn't end its wait" {
  play(() => {
    team = december_accepted()
    Team { cy, bo, dee, .. } = team
    request = bo.ask(cy, 100)
    team.take_from(cy, dee.id)
    set_clock("2027-01-09T12:00:00Z")
    dee.agree(team.propose(bo))
    expect bo.give(request, 1) fails e and e.message.ends_with("7 February 2027, 12:00 UTC.")
  })
}

test "a handover ends a proposal, even if the stretch comes back" {
  play(() => {
    team = december_accepted()
    Team { chief, cy, bo, dee, .. } = team
    proposal = team.propose(dee)
    for (leaver, successor) in [(cy, bo), (bo, cy)] {
      chief.send(Server.people.set_disabled(successor.id, false))
      team.take_from(leaver.on(cy.stretch), successor.id)
    }

    expect signed_in("cy").send(Server.proposals.agree(proposal)) fails e
      and e.message == "This proposal has ended, since the stretch changed hands."
  })
}

test "a proposal that's agreed to and withdrawn at once ends one way or the other" {
  play(() => {
    team = december_accepted()
    proposal = team.propose(team.dee)
    simulate(only: [], () => {
      replies = tasks.map_index(2, i => match i {
        0 => team.cy.client.post_call(Server.proposals.agree(proposal))
        else => team.chief.post_call(Server.proposals.withdraw(proposal))
      })

      expect replies.count(it => it.status() == 200) == 1
      expect (team.stretches() == untouched) == (replies[1].status() == 200)
    })
  })
}

// ## On the desks

fn Team.proposed(self) -> List<Outcome?> {
  @chief.send(Server.desk.get()).proposed.map(it => it.outcome)
}

test "an answer stays on the proposer's desk for two weeks, but not their own withdrawal" {
  play(() => {
    team = december_accepted()
    team.chief.send(Server.proposals.withdraw(team.propose(team.dee)))
    proposal = team.propose(team.dee)
    expect team.proposed() == [none]
    set_clock("2027-01-10T12:00:00Z")
    team.cy.client.send(Server.proposals.decline(proposal))
    set_clock("2027-01-24T11:59:00Z")
    expect team.proposed() == [some(:declined)]
    set_clock("2027-01-24T12:01:00Z")
    expect team.proposed().is_empty()
  })
}

test "a proposal stands if its proposer is demoted, but they no longer see it" {
  play(() => {
    Team { chief, cy, dee, .. } = december_accepted()
    (eve, eve_id) = invited("Eve", :chief)
    proposal = eve.send(Server.proposals.propose(cy.stretch, dee.id, none))
    expect [eve, chief].map(it => it.send(Server.desk.get()).proposed.size) == [1, 0]
    chief.send(Server.people.set_role(eve_id, :editor))
    expect signed_in("eve").send(Server.desk.get()).proposed.is_empty()
    cy.agree(proposal)
  })
}

test "a chief proposes on the stretch's screen, and its editor agrees on their desk"
    with test_tabs {
  play(() => {
    team = december_accepted()
    office = team.chief.open_tab("/stretches/{team.cy.stretch}")
    office.click("Propose passing it on")
    office.type("New editor", "Dee (dee@example.com)")
    office.click("Propose")
    expect office.texts(css(".proposal button")) == ["Withdraw"]
    expect team.dee.client.open_tab("/stretches/{team.cy.stretch}").count(css(".proposal")) == 0

    tab = team.cy.client.open_tab("/")
    expect tab.is_visible("1 thing is waiting for you.")
    expect tab.texts(css(".proposal :is(h3, button)"))
      == ["Pass A–C from Cy to Dee", "Decline", "Agree"]
    tab.click("Agree to the proposal for A–C")
    tab.click("Pass it on")
    expect tab.is_visible("Nothing is waiting for you.") and tab.count(css("dialog")) == 0

    office.visit("/")
    expect becomes_true(15s, () => office.texts(css(".proposal .badge")) == ["Cy agreed"])
  })
}

test "a chief's proposal for their own stretch is on their desk once" with test_tabs {
  play(() => {
    team = december_accepted()
    team.cy.agree(team.propose(team.chief_as_editor()))
    _ = team.propose(team.dee)
    tab = team.chief.open_tab("/")
    expect tab.texts(css(".proposal button")) == ["Withdraw", "Decline", "Agree"]
    tab.click("Withdraw the proposal for A–C")
    expect tab.is_visible("Nothing is waiting for you.")
  })
}
