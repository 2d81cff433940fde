import calls { Edit }
import tasks
import test_tabs { BrowserTab, css }
import server/scenarios { kill, start }
import ../share/terms { Figures, Heading, Title }
import ./history
import ./main { play }
import ./reports
import ./team { Team, december_due, halves, month, planning }
import ./volumes

with scenarios

test "a chief corrects an open volume's title and first month, on the record" with test_tabs {
  play(() => {
    Team { chief, volume, cy, .. } = halves(first_month: "2072-01", title: "Volme I")
    tab = cy.client.open_tab("/volumes/{volume}")
    expect not tab.is_visible("Correct the volume")

    office = chief.open_tab("/volumes/{volume}")
    office.click("Correct the volume")
    office.type("Title", "Volume I")
    save_first_month(office, "2026-11")
    _ = cy.hand_in("2026-12", 10, 100)

    office.click("Correct the volume")
    save_first_month(office, "2027-01")
    expect office.is_visible(
      "There's a report for December 2026, so work can't start later than that."
    )
    save_first_month(office, "1899-12")
    expect office.is_visible("Enter the year in full, from 1900 on.")
    save_first_month(office, "2026-12")

    tab.reload()
    expect tab.texts(css("h1")) == ["Volume I"] and tab.is_visible("2,000 lines, or 16.7 pages")
    expect tab.texts(css(".history p")) == [
      "Chief editor corrected the volume's first month from November 2026 to December 2026.",
      "Chief editor corrected the volume's title from “Volme I” to “Volume I”, and its first month from January 2072 to November 2026.",
    ]
  })
}

fn save_first_month(tab: BrowserTab, month: Str) {
  tab.type("First month of work", month)
  tab.click("Save")
}

// An edit of the heading that the team's volume has.
fn edit_to(title: Title, first_month: Str, from: Str = "2027-01") -> Edit<Heading> {
  Edit.of(
    Heading { title: "Volume I", first_month: month(from) },
    Heading { title, first_month: month(first_month) },
  )
}

test "only a chief corrects a volume, from what they saw, and only a change is recorded" {
  play(() => {
    Team { chief, volume, cy, .. } = halves()
    retitling = Server.volumes.correct(volume, edit_to("Volume One", "2027-01"))
    expect cy.client.send(retitling) fails e and e.kind is :forbidden
    _ = chief.send(Server.volumes.correct(volume, edit_to("Volume I", "2027-01")))
    _ = chief.send(retitling)
    expect chief.send(Server.volumes.correct(volume, edit_to("Volume 1", "2027-01"))) fails e
      and e.code == "changed_elsewhere"

    kill()
    start([])
    expect cy.client.send(Server.history.list(volume)).map(it => it.text)
      == ["Chief editor corrected the volume's title from “Volume I” to “Volume One”."]
  })
}

test "a plan is edited, and not corrected" {
  play(() => {
    team = planning()
    retitling =
      Server.volumes.correct(team.volume, edit_to("Volume One", "2026-09", from: "2026-09"))
    expect team.chief.send(retitling) fails e and e.kind is :not_found
  })
}

test "any stretch's report holds the first month back, until it's withdrawn" {
  play(() => {
    team = halves(first_month: "2026-10")
    Team { chief, volume, cy, bo, .. } = team
    _ = cy.hand_in("2026-12", 1, 9)
    team.send_back(bo.hand_in("2026-11", 0, 0))
    later = Server.volumes.correct(volume, edit_to("Volume I", "2026-12", from: "2026-10"))
    expect chief.send(later) fails e and e.message.contains("a report for November 2026")
    bo.withdraw(bo.report("2026-11"))
    _ = chief.send(later)
  })
}

test "a report that was returned holds the first month back, until it's emptied and withdrawn" {
  play(() => {
    team = december_due()
    Team { chief, volume, cy, .. } = team
    team.send_back(cy.hand_in("2026-12", 10, 100))
    team.accept(cy.correct("2026-12", 0, 0))
    later = Server.volumes.correct(volume, edit_to("Volume I", "2027-01", from: "2026-12"))
    expect chief.send(later) fails e and e.message.contains("a report for December 2026")

    team.send_back(cy.report("2026-12"))
    cy.withdraw(cy.report("2026-12"))
    _ = chief.send(later)
    stretch = team.stretch("A–C")
    expect stretch.room.accepted.lines + stretch.room.pending.lines == 0 and stretch.due is none
    expect team.history() == [
      "Chief editor corrected the volume's first month from December 2026 to January 2027.",
      "Chief editor returned A–C's report for December 2026, which had been accepted with 0 entries in 0 lines.",
    ]
  })
}

test "an earlier first month can make a report due" {
  play(() => {
    Team { chief, volume, cy, bo, .. } = halves()
    _ = chief.send(Server.volumes.correct(volume, edit_to("Volume I", "2026-12")))
    expect cy.give(bo.ask(cy, 1), 1) fails e and e.message.contains("for December 2026")
  })
}

test "of a report and a later first month that are sent at once, just one is saved" {
  play(() => {
    Team { chief, volume, cy, .. } = halves()
    nothing = Figures { entries: 0, lines: 0 }
    simulate(only: [], () => {
      replies = tasks.map_index(2, i => match i {
        0 => chief.post_call(Server.volumes.correct(volume, edit_to("Volume I", "2027-02")))
        else =>
          cy.client.post_call(Server.reports.hand_in(cy.stretch, month("2027-01"), nothing, ""))
      })

      expect replies.map(it => it.status()).sorted() == [200, 400]
    })
  })
}
