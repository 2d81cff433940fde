import server/scenarios
import ./main { play }
import ./reports
import ./team { Pair, pair }

with scenarios

const december_first = "Hand in your report for December 2026 before you give lines."

test "a stretch gives nothing while last month's report is due" {
  play(() => {
    team = pair(first_month: "2026-12")
    Pair { cy, bo, .. } = team
    request = bo.ask(cy, 600)
    expect cy.give(request, 1) fails e and e.message == december_first
    cy.client.send(Server.reports.withdraw(cy.hand_in("2026-12", 10, 200)))
    expect cy.give(request, 1) fails e and e.message == december_first

    _ = cy.hand_in("2026-12", 10, 200)
    expect cy.give(request, 401) fails e and e.message.contains("You have 400 lines to spare.")
    cy.give(request, 400)
    expect team.allowances() == [600, 1_400]
  })
}
