// The screens say what their figures assume, and what they leave out.
import test_tabs { css }
import server/scenarios
import ./main { play }
import ./team { Editor, Team, december_due, usual_split }

with scenarios

// The volume's screen, the chief's desk and the list of volumes all have this overrun, with these
// notes beside it.
fn Team.expect_overrun(self, overrun: Str, notes: [Text]) {
  tab = @chief.open_tab("/volumes")
  expect tab.texts(css(".cover b")) == ["{overrun} at this pace"]
  expect tab.texts(css(".cover .caveat")) == notes
  for address in ["/volumes/{@volume}", "/"] {
    tab.visit(address)
    expect tab.texts(css(".stats dd"))[0] == overrun
    expect tab.texts(css(".stats > :first-child .caveat")) == notes
  }

  tab.close()
}

test "a volume's overrun says how many entries have no pace yet, before and after a gift"
    with test_tabs {
  set_time_limit(5m)
  play(() => {
    team = december_due()
    Team { cy, bo, .. } = team
    team.accept(cy.hand_in("2026-12", 50, 600))
    _ = bo.hand_in("2026-12", 0, 0)
    team.expect_overrun("400 lines over", [
      "100 entries have no pace yet and are taken to fill 1,000 lines.",
    ])

    bo.give(cy.ask(bo, 400), 400)
    team.expect_overrun("An exact fit", [
      "100 entries have no pace yet and are taken to fill 600 lines.",
    ])

    team.accept(bo.hand_in("2027-01", 10, 100))
    team.expect_overrun("400 lines over", [])
  })
}

test "a part that's split off is among the entries with no pace yet" with test_tabs {
  play(() => {
    team = december_due()
    team.accept(team.cy.hand_in("2026-12", 50, 600))
    team.cy.agree(team.propose(team.cy, usual_split(entries: 149, lines: 1_388)))
    team.expect_overrun("An exact fit", [
      "249 entries have no pace yet and are taken to fill 2,388 lines.",
    ])
  })
}

test "a volume with no pace has no such note, until it's overspent and shows an overrun"
    with test_tabs {
  play(() => {
    team = december_due()
    tab = team.chief.open_tab("/")
    expect tab.texts(css(".stats dd"))[0] == "No pace yet" and tab.count(css(".caveat")) == 0

    team.accept(team.bo.hand_in("2026-12", 0, 1_100))
    tab.reload()
    expect tab.texts(css(".stats dd"))[0] == "100 lines over"
    expect tab.texts(css(".caveat"))
      == ["300 entries have no pace yet and are taken to fill 3,100 lines."]

    // The list gives an overrun as being "at this pace", so it waits until there is one.
    tab.visit("/volumes")
    expect tab.texts(css(".cover > *")) == ["Volume I", "3,000 lines", "0 of 300 entries"]
  })
}

fn leaving_out(lines: Str) -> List<Text> {
  ["These figures leave out {lines} lines used but not yet accepted."]
}

// The stretch's screen and its editor's desk both have this average left, with these notes.
fn Editor.expect_average(self, average: Str, notes: [Text]) {
  tab = @client.open_tab("/stretches/{@stretch}")
  for address in ["/stretches/{@stretch}", "/"] {
    tab.visit(address)
    expect tab.texts(css(".verdict .figure")) == [average]
    expect tab.texts(css(".verdict .caveat")) == notes
  }

  tab.close()
}

// The volume's screen and the chief's desk both have these notes beside the average left.
fn Team.expect_left_out(self, notes: [Text]) {
  tab = @chief.open_tab("/")
  for address in ["/volumes/{@volume}", "/"] {
    tab.visit(address)
    expect tab.texts(css(".stats > :last-child dt")) == ["Average left"]
    expect tab.texts(css(".stats > :last-child .caveat")) == notes
  }

  tab.close()
}

test "the average left says how many used lines it leaves out, until they're accepted"
    with test_tabs {
  set_time_limit(5m)
  play(() => {
    team = december_due()
    Team { cy, bo, .. } = team
    team.accept(cy.hand_in("2026-12", 50, 1_900))
    cy.expect_average("0.6 lines each", [])
    team.send_back(cy.report("2026-12"))
    cy.expect_average("10.0 lines each", leaving_out("1,900"))
    _ = cy.correct("2026-12", 50, 700)
    cy.expect_average("10.0 lines each", leaving_out("1,900"))

    _ = bo.hand_in("2026-12", 10, 100)
    bo.expect_average("10.0 lines each", leaving_out("100"))
    team.expect_left_out(leaving_out("2,000"))

    team.accept(cy.report("2026-12"))
    team.accept(bo.report("2026-12"))
    cy.expect_average("8.6 lines each", [])
    bo.expect_average("10.0 lines each", [])
    team.expect_left_out([])
    expect cy.client.open_tab("/").is_visible("800 lines over")
  })
}

test "a finished stretch also says what its figures leave out" with test_tabs {
  play(() => {
    team = december_due()
    team.accept(team.bo.hand_in("2026-12", 100, 900))
    _ = team.bo.hand_in("2027-01", 0, 250)
    team.bo.expect_average("Finished", leaving_out("250"))
  })
}
