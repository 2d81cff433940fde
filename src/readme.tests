// Follows the steps of "Try it" in README.md. Change the two together.
import test_tabs { BrowserTab, css, open_tab }
import server/scenarios { checkpoint }
import ./account { mailed_code, sign_in_by_form }
import ./main { play }

test "README.md's example runs as it's shown" with scenarios, test_tabs {
  set_time_limit(2m)
  play(() => {
    chief = open_tab("/")
    sign_in_by_form(chief, "chief", "a-password")
    cy = invite_cy(chief)
    plan_and_open(chief)

    cy.reload()
    cy.click("Hand in a month")
    fill_in(cy, [("Entries finished", "50"), ("Lines used", "600")], then: "Hand in")
    chief.visit("/")
    chief.click("Accept A–C, March 2027")
    cy.reload()
    expect cy.texts(css(".verdict p")) == [
      "Room for the remaining 150 entries",
      "9.3 lines each",
      "Entries have averaged 12.0 lines so far. That pace leads to 2,400 lines, in an allowance of 2,000.",
      "400 lines over",
    ]

    cy.click("Open the stretch")
    cy.click("Ask for lines")
    cy.click("D, Chief editor")
    fill_in(cy, [("Lines to ask for", "300")], then: "Ask")
    chief.reload()
    chief.click("Give lines to A–C")
    chief.click("Give them")
    cy.reload()
    expect cy.texts(css(".verdict :is(.figure, .badge)")) == ["11.3 lines each", "100 lines over"]
    cy.click("Volume I")
    expect cy.is_visible("3,000 lines, or 30.0 pages")
    expect cy.texts(css(".history p")) == ["Chief editor gave 300 lines from D to A–C."]
  })
}

// Returns Cy's private window.
fn invite_cy(chief: BrowserTab) -> BrowserTab {
  since = checkpoint()
  chief.click("People")
  fill_in(chief, [("Their name", "Cy"), ("Their email", "cy@example.com")], then: "Invite")
  cy = open_tab("/reset#{mailed_code("cy", since)}", browser: "private")
  fill_in(cy, [("Password", "another-long-password")], then: "Set password")
  cy.click("Sign in with it")
  sign_in_by_form(cy, "cy", "another-long-password")
  cy
}

fn plan_and_open(chief: BrowserTab) {
  chief.click("Volumes")
  chief.click("Plan a volume")
  terms: List<(Text, Text)> = [
    ("Title", "Volume I"),
    ("Printed lines in all", "3000"),
    ("Lines on a page", "100"),
    ("Minimum lines for an entry", "4"),
    ("First month of work", "2027-03"),
  ]

  fill_in(chief, terms, then: "Start the plan")
  for (first, last, editor, entries, lines) in [
    ("A", "C", "Cy (cy@example.com)", "200", "2000"),
    ("D", "D", "Chief editor (chief@example.com)", "100", "1000"),
  ] {
    chief.click("Add a stretch")
    fields: List<(Text, Text)> = [
      ("From", first),
      ("Through", last),
      ("Editor", editor),
      ("Number of entries", entries),
      ("Allowance in lines", lines),
    ]

    fill_in(chief, fields, then: "Add")
  }

  chief.click("Open the volume")
  chief.click("Open it")
}

fn fill_in(tab: BrowserTab, fields: [(Text, Text)], then: Str) {
  for (label, text) in fields { tab.type(label, text) }
  tab.click(then)
}
