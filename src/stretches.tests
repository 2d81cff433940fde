import server/scenarios
import ./history
import ./main { play }
import ./team { Editor, Team, at_work }

with scenarios

test "a chief revises the entries, between those reported and those that there's room for" {
  play(() => {
    Team { chief, volume, bo, .. } = at_work()
    _ = bo.hand_in("2027-02", 50, 602)
    expect revise(chief, bo, 250, 49) fails e
      and e.message == "Its editor has already reported 50 entries."
    expect revise(chief, bo, 250, 350) fails e and e.message.contains("minimum for 349 entries")
    expect revise(bo.client, bo, 250, 50) fails e and e.kind is :forbidden
    revise(chief, bo, 250, 349)
    expect revise(chief, bo, 250, 50) fails e and e.code == "changed_elsewhere"
    revise(chief, bo, 349, 50)
    expect bo.client.send(Server.history.list(volume)).map(it => it.text) == [
      "Chief editor changed C from 349 to 50 entries.",
      "Chief editor changed C from 250 to 349 entries.",
    ]
  })
}

fn revise(client: scenarios.TestClient, editor: Editor, seen: Entries, entries: Entries) {
  client.send(Server.stretches.revise_entries(editor.stretch, Seen.of(seen), entries))
}

test "a stretch is only handed over once its editor has left, or if it's the chief's own" {
  play(() => {
    Team { chief, ann, bo, cy, .. } = at_work()
    request = ann.ask(bo, 100)
    to_chief = Server.stretches.hand_over(bo.stretch, people.id_of(chief, "chief"))
    expect chief.send(to_chief) fails e and e.message.contains("Bo is still on the team")
    chief.send(Server.people.set_disabled(bo.id, true))
    expect ann.client.send(to_chief) fails e and e.kind is :forbidden
    chief.send(to_chief)
    expect chief.send(Server.stretches.hand_over(bo.stretch, bo.id)) fails e and e.kind is :invalid
    chief.send(Server.stretches.hand_over(bo.stretch, cy.id))

    cy.give(request, 100)
    expect ann.client.send(Server.history.of_stretch(bo.stretch)).map(it => it.text) == [
      "Cy gave 100 lines from C to A–B.",
      "Chief editor handed C from Chief editor to Cy.",
      "Chief editor handed C from Bo to Chief editor.",
    ]
    expect ann.client.send(Server.history.of_stretch(cy.stretch)).is_empty()
  })
}
