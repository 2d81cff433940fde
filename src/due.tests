import tasks
import test_tabs { css }
import server/scenarios { becomes_true }
import ./desk
import ./main { play }
import ./reports
import ./requests
import ./team { Team, halves, set_clock }

with scenarios

const december_first = "Hand in your report for December 2026 before you give lines."

test "a stretch gives nothing while last month's report is due" {
  play(() => {
    team = halves(first_month: "2026-12")
    Team { cy, bo, .. } = team
    request = bo.ask(cy, 600)
    expect cy.give(request, 1) fails e and e.message == december_first
    cy.withdraw(cy.hand_in("2026-12", 10, 200))
    expect cy.give(request, 1) fails e and e.message == december_first

    _ = cy.hand_in("2026-12", 10, 200)
    expect cy.give(request, 401) fails e and e.message.contains("You have 400 lines to spare.")
    cy.give(request, 400)
    expect team.allowances() == [600, 1_400]
  })
}

test "a report falls due at midnight in UTC, and only last month's will do" {
  play(() => {
    Team { cy, bo, .. } = halves()
    set_clock("2027-01-31T23:59:00Z")
    cy.give(bo.ask(cy, 1), 1)
    set_clock("2027-02-01T00:00:00Z")
    request = bo.ask(cy, 1)
    _ = cy.hand_in("2027-02", 1, 9)
    expect cy.give(request, 1) fails e and e.message.contains("for January 2027")
    cy.client.send(Server.requests.decline(request, ""))
  })
}

test "a returned report will do, an older month can be missing, and a finished stretch owes none" {
  play(() => {
    team = halves(first_month: "2026-10")
    Team { cy, bo, .. } = team
    team.send_back(cy.hand_in("2026-12", 10, 200))
    cy.give(bo.ask(cy, 1), 1)
    _ = bo.hand_in("2026-10", 100, 400)
    bo.give(cy.ask(bo, 1), 1)
  })
}

test "a gift that's sent as its report is withdrawn can't use that report's lines" {
  play(() => {
    team = halves(first_month: "2026-12")
    Team { cy, bo, .. } = team
    (request, report) = (bo.ask(cy, 600), cy.hand_in("2026-12", 10, 200))
    simulate(only: [], () => {
      replies = tasks.map_index(2, i => match i {
        0 => cy.client.post_call(Server.requests.give(request, 600, ""))
        else => cy.client.post_call(Server.reports.withdraw(report))
      })

      expect replies[0].contains(december_first) or replies[0].contains("400 lines to spare")
      expect replies[1].status() == 200
    })

    expect team.allowances() == [1_000, 1_000]
  })
}

test "the giver is told which month to hand in, in place of the button that gives" with test_tabs {
  play(() => {
    Team { cy, bo, .. } = halves(first_month: "2026-12")
    asking = bo.client.open_tab("/stretches/{bo.stretch}")
    asking.click("Ask for lines")
    asking.click("A, Cy")
    asking.type("Lines to ask for", "600")
    asking.click("Ask")

    tab = cy.client.open_tab("/")
    expect tab.is_visible(december_first) and tab.texts(css(".request button")) == ["Decline"]
    _ = cy.hand_in("2026-12", 10, 200)
    expect becomes_true(15s, () => tab.is_visible("Give lines to B"))
    expect not tab.is_visible(december_first)
  })
}

test "a due report waits on its own editor's desk, and is marked in the volume's table"
    with test_tabs {
  play(() => {
    team = halves(first_month: "2026-12")
    Team { chief, volume, cy, bo, .. } = team
    team.accept(bo.hand_in("2026-12", 10, 100))
    tab = cy.client.open_tab("/")
    expect tab.is_visible("1 thing is waiting for you.") and tab.texts(css("nav .badge")) == ["1"]
    expect [chief, bo.client].map(it => it.send(Server.desk.waiting_count())) == [0, 0]
    tab.visit("/volumes/{volume}")
    expect tab.texts(css("td")).chunks(8).map(it => it[6]) == ["600 Report due", "540"]

    _ = cy.hand_in("2026-12", 10, 200)
    tab.reload()
    expect tab.texts(css("td")).chunks(8).map(it => it[6]) == ["400", "540"]
    expect tab.count(css("nav .badge")) == 0
  })
}

test "each of a person's due reports is counted" {
  play(() => {
    team = halves(first_month: "2026-12")
    Team { cy, bo, .. } = team
    team.take_from(bo, cy.id)
    expect cy.client.send(Server.desk.waiting_count()) == 2
  })
}
