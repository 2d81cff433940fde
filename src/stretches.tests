import test_tabs { css }
import server/scenarios { move_clock }
import ./account { signed_in }
import ./history
import ./main { play }
import ./names { rename }
import ./team { Editor, Team, at_work, open_volume, planning, read_account, under_way }
import ./requests

with scenarios

test "a chief revises the entries, between those reported and those that there's room for" {
  play(() => {
    Team { chief, volume, bo, .. } = at_work()
    _ = bo.hand_in("2027-02", 50, 602)
    expect revise(chief, bo, 250, 49) fails e
      and e.message == "Its editor has already reported 50 entries."
    expect revise(chief, bo, 250, 350) fails e and e.message.contains("minimum for 349 entries")
    expect revise(bo.client, bo, 250, 50) fails e and e.kind is :forbidden
    revise(chief, bo, 250, 349)
    expect revise(chief, bo, 250, 50) fails e and e.code == "changed_elsewhere"
    revise(chief, bo, 349, 50)
    expect bo.client.send(Server.history.list(volume)).map(it => it.text) == [
      "Chief editor changed C from 349 to 50 entries.",
      "Chief editor changed C from 250 to 349 entries.",
    ]
  })
}

fn revise(client: scenarios.TestClient, editor: Editor, seen: Entries, entries: Entries) {
  client.send(Server.stretches.revise_entries(editor.stretch, Seen.of(seen), entries))
}

test "a stretch is only handed over once its editor has left, or if it's the chief's own" {
  play(() => {
    Team { chief, ann, bo, cy, .. } = at_work()
    bo.catch_up()
    request = ann.ask(bo, 100)
    to_chief = Server.stretches.hand_over(bo.stretch, people.id_of(chief, "chief"))
    expect chief.send(to_chief) fails e and e.message.contains("Bo is still on the team")
    chief.send(Server.people.set_disabled(bo.id, true))
    expect ann.client.send(to_chief) fails e and e.kind is :forbidden
    chief.send(to_chief)
    expect chief.send(Server.stretches.hand_over(bo.stretch, bo.id)) fails e and e.kind is :invalid
    chief.send(Server.stretches.hand_over(bo.stretch, cy.id))

    later = after_the_wait("cy")
    later.send(Server.requests.give(request, 100, ""))
    expect later.send(Server.history.of_stretch(bo.stretch)).map(it => it.text) == [
      "Cy gave 100 lines from C to A–B.",
      "Chief editor handed C from Chief editor to Cy.",
      "Chief editor handed C from Bo to Chief editor.",
    ]
    expect later.send(Server.history.of_stretch(cy.stretch)).is_empty()
  })
}

// Lets 30 days pass, which ends everyone's session, and signs this person in again.
fn after_the_wait(name: Str) -> scenarios.TestClient {
  move_clock(720h)
  signed_in(name)
}

// This is where the proof of consent stops, as README.md says.
test "after 30 days, a chief can give a borrowed stretch's lines, with every step on record" {
  play(() => {
    team = at_work()
    team.cy.catch_up()
    Team { ann, cy, .. } = team
    request = ann.ask(cy, 600)
    team.take_from(cy, team.chief_as_editor().id)
    later = after_the_wait("chief")
    later.send(Server.requests.give(request, 600, ""))
    later.send(Server.people.set_disabled(cy.id, false))
    later.send(Server.stretches.hand_over(cy.stretch, cy.id))

    expect Team { ..team, chief: later }.allowances() == [3_600, 2_000, 400]
    expect signed_in("cy").send(Server.history.of_stretch(cy.stretch)).map(it => it.text) == [
      "Chief editor handed D–E from Chief editor to Cy.",
      "Chief editor gave 600 lines from D–E to A–B. That was an earlier editor of D–E.",
      "Chief editor handed D–E from Cy to Chief editor.",
    ]
  })
}

test "after 30 days, a chief who lowers a borrowed stretch's entries can give what was reserved" {
  play(() => {
    team = at_work()
    team.cy.catch_up()
    Team { chief, ann, cy, .. } = team
    team.take_from(cy, team.chief_as_editor().id)
    revise(chief, cy, 80, 1)
    later = after_the_wait("chief")
    request = Editor { ..ann, client: signed_in("ann") }.ask(cy, 996)
    later.send(Server.requests.give(request, 996, ""))
    expect Team { ..team, chief: later }.allowances() == [3_996, 2_000, 4]
    expect revise(later, cy, 1, 80) fails e and e.message.contains("minimum for 1 entry")
  })
}

test "a gift under a name like the editor's doesn't pass for their own" {
  play(() => {
    team = at_work()
    Team { chief, ann, cy, .. } = team
    cy.catch_up()
    rename(chief, like_cy[0])
    team.borrow_and_give("chief")
    expect signed_in("chief").send(Server.history.of_stretch(ann.stretch)).map(it => it.text)
      == ["\u{421}y gave 600 lines from D–E to A–B. That was an earlier editor of D–E."]
  })
}

// The first begins with a Cyrillic letter, so no comparison of names would do.
const like_cy: List<account.UserName> = ["\u{421}y", "Cy (cy@example.com)", "Someone else"]

test "whatever people are called, the history marks just the gifts that aren't the editor's" {
  play(() => {
    team = at_work()
    Team { ann, cy, .. } = team
    cy.catch_up()
    borrower = each("bo", "chief")
    cy.give(ann.ask(cy, 1), 1)
    rename(signed_in(borrower), like_cy[each(0..like_cy.size)])
    team.borrow_and_give(borrower)
    events = signed_in("ann").send(Server.history.of_stretch(ann.stretch))
    expect events.map(it => it.text.ends_with("That was an earlier editor of D–E."))
      == [true, false]
  })
}

// The chief lends Cy's stretch to someone who gives Ann 600 of its lines, and hands it back.
fn Team.borrow_and_give(self, borrower: Str) {
  (borrower_id, request) = (people.id_of(@chief, borrower), @ann.ask(@cy, 600))
  @take_from(@cy, borrower_id)
  after_the_wait(borrower).send(Server.requests.give(request, 600, ""))

  chief = signed_in("chief")
  if borrower != "chief" { chief.send(Server.people.set_disabled(borrower_id, true)) }
  chief.send(Server.people.set_disabled(@cy.id, false))
  chief.send(Server.stretches.hand_over(@cy.stretch, @cy.id))
}

test "the history still names someone whose invitation was withdrawn" {
  play(() => {
    team = at_work()
    Team { chief, ann, bo, .. } = team
    chief.send(Server.people.invite("Di", "di@example.com", :editor))
    di = people.id_of(chief, "Di")
    team.take_from(bo, di)
    team.take_from(Editor { ..bo, id: di }, ann.id)
    chief.send(Server.people.withdraw(di))
    expect chief.send(Server.history.of_stretch(bo.stretch))[0].text
      == "Chief editor handed C from Di to Ann."
  })
}

// ## Through the page

test "a stretch shows how short the rest must be, and draws it" with test_tabs {
  play(() => {
    ann = under_way().ann
    _ = ann.hand_in("2027-02", 10, 500)  // This isn't accepted, so the figures leave it out.
    tab = ann.client.open_tab("/stretches/{ann.stretch}")
    expect tab.texts(css(".verdict p")) == [
      "Room for the remaining 200 entries",
      "8.5 lines each",
      "These figures leave out 500 lines used but not yet accepted.",
      "Entries have averaged 13.0 lines so far. That pace leads to 3,900 lines, in an allowance of 3,000.",
      "900 lines over",
    ]

    expect tab.attribute(css(".target i:nth-child(2)"), "style")
      == "height: 80px; background-size: 100% 10px;"
    expect tab.attribute(css(".target i:nth-child(3)"), "style") == "height: 10px; width: 50%;"

    // December comes first, though it was handed in second. The top of the chart is 3,900 lines.
    expect tab.attribute(css("polyline.so-far"), "points") == "0.0,100.0 13.3,84.6 33.3,66.7"
    expect tab.attribute(css("polyline.at-pace"), "points") == "33.3,66.7 100.0,0.0"
    expect tab.attribute(css("polyline.to-fit"), "points") == "33.3,66.7 100.0,23.1"
    expect tab.attribute(css(".limit"), "style") == "bottom: 76.9%;"
  })
}

test "a stretch shows how the lines that it can give are arrived at" with test_tabs {
  play(() => {
    Team { ann, bo, .. } = under_way()
    bo.give(ann.ask(bo, 200), 200)
    tab = ann.client.open_tab("/stretches/{bo.stretch}")
    expect read_account(tab) == [
      "Allotted by the chief | 2,000",
      "Given to colleagues | −200",
      "Allowance | 1,800",
      "Used, in 50 entries | −300",
      "Handed in, not yet accepted | −150",
      "Reserved: 4 each for 200 entries | −800",
      "The most that can be given | 550",
    ]
  })
}

test "a stretch says when it hasn't begun, is overspent, or is finished" with test_tabs {
  play(() => {
    team = at_work()
    tab = team.cy.client.open_tab("/stretches/{team.cy.stretch}")
    expect tab.texts(css(".verdict p"))[1..]
      == ["12.5 lines each", "No entries have been accepted yet.", "No pace yet"]

    team.accept(team.cy.hand_in("2027-01", 70, 1_050))
    tab.reload()
    expect tab.texts(css(".verdict p"))[1..3]
      == ["0.0 lines each", "It needs 90 lines more to give each the minimum of 4."]

    team.accept(team.cy.hand_in("2027-02", 10, 30))
    tab.reload()
    expect tab.texts(css(".verdict p"))
      == ["Finished", "The stretch came to 1,080 lines, in an allowance of 1,000.", "80 lines over"]
  })
}

test "a chief revises a stretch's entries, and hands it over once its editor has left"
    with test_tabs {
  play(() => {
    Team { chief, cy, .. } = at_work()
    tab = chief.open_tab("/stretches/{cy.stretch}")
    tab.click("Revise the entries")
    tab.type("New number of entries", "125")
    tab.click("Save")
    expect tab.is_visible("8.0 lines each")

    tab.click("Change the editor")
    tab.type("New editor", "Bo (bo@example.com)")
    tab.click("Hand it over")
    expect tab.is_visible("Cy is still on the team, so this stretch can't be taken from them.")
    chief.send(Server.people.set_disabled(cy.id, true))
    tab.click("Hand it over")
    tab.click("History")
    expect tab.texts(css(".history p")) == [
      "Chief editor handed D–E from Cy to Bo.",
      "Chief editor changed D–E from 80 to 125 entries.",
    ]
  })
}

test "a chief can tell two like names apart when handing over a stretch" with test_tabs {
  play(() => {
    Team { chief, bo, cy, .. } = at_work()
    rename(bo.client, "\u{410}nn")
    tab = chief.open_tab("/stretches/{cy.stretch}")
    tab.click("Change the editor")
    expect Set.of(tab.texts(css("option"))).size == 6
  })
}

test "whatever people are called, every choice of an editor ends with their address"
    with test_tabs {
  play(() => {
    team = planning()
    rename(team.bo.client, like_cy[each(0..like_cy.size)])
    tab = team.chief.open_tab("/plans/{team.volume}")
    expect_addresses(tab, "Add a stretch")
    expect_addresses(tab, "Edit D–E")
    open_volume(team.chief, team.volume)
    tab.visit("/stretches/{team.cy.stretch}")
    expect_addresses(tab, "Change the editor")
  })
}

fn expect_addresses(tab: test_tabs.BrowserTab, button: Str) {
  tab.click(button)
  choices = tab.texts(css("dialog option"))
  for i, user in ["chief", "bo", "ann", "cy", "dee"] {
    expect choices[i + 1].ends_with("({user}@example.com)")
  }

  tab.click("Cancel")
}
