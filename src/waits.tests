import calls { Seen }
import test_tabs { css }
import server/scenarios { TestClient }
import ./account { signed_in }
import ./main { play }
import ./people { invited }
import ./requests
import ./stretches
import ./team { Editor, Pair, pair, set_clock }

with scenarios

const nothing_yet =
  "A was taken from its editor, so it can give nothing until 7 February 2027, 12:00 UTC."

fn take_from(chief: TestClient, editor: Editor, successor_id: Str) {
  chief.send(Server.people.set_disabled(editor.id, true))
  chief.send(Server.stretches.hand_over(editor.stretch, successor_id))
}

test "a chief who takes a stretch can't give its lines, but its editor can once it's back" {
  play(() => {
    team = pair()
    Pair { chief, cy, bo, .. } = team
    (request, borrower) = (bo.ask(cy, 600), team.chief_on_a())
    take_from(chief, cy, borrower.id)
    chief.send(Server.stretches.revise_entries(cy.stretch, Seen.of(100), 1))
    expect borrower.give(request, 1) fails e and e.message == nothing_yet
    expect bo.client.send(Server.requests.list(bo.stretch))[0].answer is none

    chief.send(Server.people.set_disabled(cy.id, false))
    chief.send(Server.stretches.hand_over(cy.stretch, cy.id))
    Editor { ..cy, client: signed_in("cy") }.give(request, 600)
    expect team.allowances() == [400, 1_600]
  })
}

test "a successor waits for 30 days from when the stretch was taken" with test_tabs {
  play(() => {
    team = pair()
    Pair { chief, cy, bo, .. } = team
    (request, (_, dee_id)) = (bo.ask(cy, 600), invited("Dee"))
    chief.send(Server.people.set_disabled(cy.id, true))
    taking = Server.stretches.hand_over(cy.stretch, team.chief_on_a().id)
    set_clock("2027-01-08T12:00:00Z")
    chief.send(taking)
    set_clock("2027-01-09T12:00:00Z")
    chief.send(Server.stretches.hand_over(cy.stretch, dee_id))
    expect bo.client.open_tab("/").has_text(css(".request"), nothing_yet)

    set_clock("2027-02-01T12:00:00Z")
    dee = Editor { client: signed_in("dee"), id: dee_id, stretch: cy.stretch }
    _ = dee.hand_in("2027-01", 0, 0)
    set_clock("2027-02-07T11:59:00Z")
    expect dee.give(request, 600) fails e and e.message == nothing_yet
    set_clock("2027-02-07T12:00:00Z")
    dee.give(request, 600)
    expect team.allowances() == [400, 1_600]
  })
}

test "a chief who hands over their own stretch starts no wait" {
  play(() => {
    team = pair(is_chiefs: true)
    Pair { chief, cy, bo, .. } = team
    chief.send(Server.stretches.hand_over(cy.stretch, cy.id))
    cy.give(bo.ask(cy, 600), 600)
    expect team.allowances() == [400, 1_600]
  })
}

test "a stretch that has been taken can't be asked, even if it was the chief's before" {
  play(() => {
    team = pair(is_chiefs: true)
    Pair { chief, cy, bo, .. } = team
    chief.send(Server.stretches.hand_over(cy.stretch, cy.id))
    take_from(chief, cy, team.chief_on_a().id)
    expect bo.ask(cy, 600) fails e and e.message == nothing_yet
  })
}
