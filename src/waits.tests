import calls { Seen }
import test_tabs { css }
import server/scenarios { kill, start }
import ./account { signed_in }
import ./main { play }
import ./people
import ./requests
import ./stretches
import ./team { Editor, Team, halves, read_account, set_clock }

with scenarios

const nothing_yet =
  "A was taken from its editor, so it can give nothing until 7 February 2027, 12:00 UTC."

test "a chief who takes a stretch can't give its lines, but its editor can once it's back" {
  play(() => {
    team = halves()
    Team { chief, cy, bo, .. } = team
    (request, borrower) = (bo.ask(cy, 600), team.chief_as_editor().on(cy.stretch))
    team.take_from(cy, borrower.id)
    chief.send(Server.stretches.revise_entries(cy.stretch, Seen.of(100), 1))
    expect borrower.give(request, 1) fails e and e.message == nothing_yet
    expect bo.client.send(Server.requests.list(bo.stretch))[0].answer is none

    chief.send(Server.people.set_disabled(cy.id, false))
    chief.send(Server.stretches.hand_over(cy.stretch, cy.id))
    Editor { ..cy, client: signed_in("cy") }.give(request, 600)
    expect team.allowances() == [400, 1_600]
  })
}

test "a successor waits for 30 days from when the stretch was taken" with test_tabs {
  play(() => {
    team = halves()
    Team { chief, cy, bo, .. } = team
    request = bo.ask(cy, 600)
    team.take_from(cy, team.chief_as_editor().id)
    set_clock("2027-01-09T12:00:00Z")
    chief.send(Server.stretches.hand_over(cy.stretch, team.dee.id))
    expect bo.client.open_tab("/").has_text(css(".request"), nothing_yet)

    set_clock("2027-02-01T12:00:00Z")
    dee = Editor { ..team.dee, client: signed_in("dee"), stretch: cy.stretch }
    _ = dee.hand_in("2027-01", 0, 0)
    set_clock("2027-02-07T11:59:00Z")
    expect dee.give(request, 600) fails e and e.message == nothing_yet
    set_clock("2027-02-07T12:00:01Z")  // The scene took most of a second to reach the handover.
    dee.give(request, 600)
    expect Team { ..team, chief: signed_in("chief") }.allowances() == [400, 1_600]
  })
}

test "a chief who hands over their own stretch starts no wait" {
  play(() => {
    team = halves(is_chiefs: true)
    Team { chief, cy, bo, .. } = team
    chief.send(Server.stretches.hand_over(cy.stretch, cy.id))
    cy.give(bo.ask(cy, 600), 600)
    expect team.allowances() == [400, 1_600]
  })
}

test "a stretch that has been taken can't be asked, even if it was the chief's before" {
  play(() => {
    team = halves(is_chiefs: true)
    Team { chief, cy, bo, .. } = team
    chief.send(Server.stretches.hand_over(cy.stretch, cy.id))
    team.take_from(cy, team.chief_as_editor().id)
    expect bo.ask(cy, 600) fails e and e.message == nothing_yet
  })
}

test "each taking starts a wait of its own, which binds even an earlier editor" {
  play(() => {
    team = halves()
    Team { chief, cy, bo, dee, .. } = team
    request = bo.ask(cy, 600)
    team.take_from(cy, dee.id)
    set_clock("2027-01-20T08:30:00Z")
    chief.send(Server.people.set_disabled(cy.id, false))
    team.take_from(dee.on(cy.stretch), each(cy.id, bo.id))
    editor = signed_in(chief.send(Server.stretches.get(cy.stretch)).stretch.editor)
    expect editor.send(Server.requests.give(request, 1, "")) fails e
      and e.message.ends_with("until 19 February 2027, 08:30 UTC.")
  })
}

test "a stretch that's waiting can still report, receive lines and decline, even after a restart" {
  play(() => {
    team = halves()
    Team { chief, cy, bo, .. } = team
    (request, borrower) = (bo.ask(cy, 600), team.chief_as_editor().on(cy.stretch))
    team.take_from(cy, borrower.id)
    kill()
    start([])
    _ = borrower.hand_in("2027-01", 10, 100)
    bo.give(borrower.ask(bo, 50), 50)
    expect borrower.give(request, 1) fails e and e.message == nothing_yet
    chief.send(Server.requests.decline(request, ""))
    expect team.allowances() == [1_050, 950]
  })
}

// ## Through the page

test "every screen that says what a stretch can give says that it's waiting, until it's back"
    with test_tabs {
  play(() => {
    team = halves()
    Team { chief, volume, cy, bo, .. } = team
    _ = bo.ask(cy, 600)
    team.take_from(cy, team.chief_as_editor().id)
    office = chief.open_tab("/")
    expect office.texts(css(".request button")) == ["Decline"] and office.is_visible(nothing_yet)

    tab = bo.client.open_tab("/stretches/{cy.stretch}")
    expect read_account(tab).last() == "The most that can be given | 0"
      and tab.is_visible(nothing_yet)
    tab.visit("/stretches/{bo.stretch}")
    tab.click("Ask for lines")
    expect tab.texts(css(".givers small")) == ["Can give nothing until 7 February 2027, 12:00 UTC"]
    expect tab.is_disabled("A, Chief editor")
    tab.click("Cancel")
    tab.visit("/volumes/{volume}")
    expect tab.texts(css("td")).chunks(8).map(it => it[6]) == ["0", "600"]
    expect tab.texts(css(".alert")) == [nothing_yet]

    chief.send(Server.people.set_disabled(cy.id, false))
    chief.send(Server.stretches.hand_over(cy.stretch, cy.id))
    tab.reload()
    expect tab.texts(css("td")).chunks(8).map(it => it[6]) == ["600", "600"]
    expect tab.count(css(".alert")) == 0
  })
}
