import test_tabs { css }
import server/scenarios { becomes_true, wait }
import ./main { play }
import ./team { Team, at_work, month, planning, read_account, under_way }

with scenarios

test "a report is returned, corrected and accepted, and its remarks stay between those two" {
  play(() => {
    team = at_work()
    Team { chief, ann, bo, .. } = team
    team.send_back(ann.hand_in("2027-02", 30, 900, "Long ones."))
    expect ann.report("2027-02").value.status is :returned

    team.accept(ann.correct("2027-02", 30, 390, " "))
    accepted = ann.report("2027-02").value
    expect accepted.status is :accepted and accepted.figures == Figures { entries: 30, lines: 390 }

    for reader in [copy chief, copy ann.client] {
      remarks = copy reader.send(Server.reports.list(ann.stretch))[0].remarks
      expect remarks.map(it => "{it.author}: {it.text}")
        == ["Ann: Long ones.", "Chief editor: Recount."]
    }

    expect bo.client.send(Server.reports.list(ann.stretch))[0].remarks.is_empty()
  })
}

test "a report that can't be right is refused, with the reason" {
  play(() => {
    ann = at_work().ann
    _ = ann.hand_in("2026-09", 290, 2_000)
    expect ann.hand_in("2026-09", 1, 9) fails e
      and e.message == "There's already a report for September 2026."
    expect ann.hand_in("2026-08", 1, 9) fails e
      and e.message == "Work on this volume starts in September 2026."
    expect ann.hand_in("2027-04", 1, 9) fails e and e.message == "April 2027 hasn't begun yet."
    expect ann.hand_in("9999-12", 1, 9) fails e and e.message == "December 9999 hasn't begun yet."
    expect ann.hand_in("2027-03", 11, 99) fails e
      and e.message == "This stretch has 10 entries left to report."
    expect ann.hand_in("2027-03", 9, 8) fails e and e.message.contains("swapped")

    // Lines that were used are recorded, even beyond the allowance.
    _ = ann.hand_in("2027-03", 10, 5_000)
    _ = ann.correct("2027-03", 10, 10)
  })
}

test "nobody reports on a stretch that's only planned" {
  play(() => {
    expect planning().ann.hand_in("2027-02", 1, 9) fails e and e.kind is :not_found
  })
}

test "only its editor hands in, corrects or withdraws a report, and only a chief decides" {
  play(() => {
    Team { chief, ann, bo, .. } = at_work()
    (seen, figures) = (ann.hand_in("2027-02", 30, 300), Figures { entries: 1, lines: 9 })
    for other in [copy chief, copy bo.client] {
      for call in [
        Server.reports.hand_in(ann.stretch, month("2027-01"), figures, ""),
        Server.reports.correct(seen, figures, ""),
        Server.reports.withdraw(seen),
      ] {
        expect other.send(call) fails e and e.message == "Only the editor of A–B can do that."
      }
    }

    expect ann.client.send(Server.reports.accept(seen)) fails e and e.kind is :forbidden
    expect ann.client.send(Server.reports.send_back(seen, "No.")) fails e and e.kind is :forbidden
  })
}

test "a chief doesn't decide on a report that has been corrected or withdrawn since they saw it" {
  play(() => {
    team = at_work()
    ann = team.ann
    seen = ann.hand_in("2027-02", 30, 300)
    _ = ann.correct("2027-02", 30, each(300, 3_000))
    expect team.accept(seen) fails e and e.code == "changed_elsewhere"
    expect team.send_back(seen, "No.") fails e and e.code == "changed_elsewhere"

    ann.withdraw(ann.report("2027-02"))
    expect team.accept(seen) fails e and e.message == "That report has been withdrawn."
    _ = ann.hand_in("2027-02", 300, 3_000)  // The month and its entries are free again.
  })
}

test "an accepted report can only be changed once the chief has returned it, with a reason" {
  play(() => {
    team = at_work()
    ann = team.ann
    team.accept(ann.hand_in("2027-02", 30, 300))
    seen = ann.report("2027-02")
    expect ann.withdraw(seen) fails e and e.message.contains("ask the chief")
    expect team.accept(seen) fails e and e.message == "This report was already accepted."
    expect team.send_back(seen, " ") fails e and e.message == "Tell the editor what to change."
    team.send_back(seen, "That was January's.")
    expect ann.withdraw(ann.report("2027-02")) fails e
      and e.message == "This report was returned, so correct it instead, to 0 if need be."
    _ = ann.correct("2027-02", 0, 0)
    _ = ann.hand_in("2027-01", 300, 3_000)  // Its entries are free again.
  })
}

test "an editor can't bury the chief in notes, and a full report can still be settled" {
  play(() => {
    team = at_work()
    Team { chief, ann, .. } = team
    _ = ann.hand_in("2027-02", 30, 300, "Long ones.")
    for _ in 1..20 { _ = ann.correct("2027-02", 30, 300, "And another thing.") }

    expect ann.correct("2027-02", 30, 300, "More.") fails e
      and e.message == "This report has no room for more notes. Hand it in without one."

    team.send_back(ann.report("2027-02"))
    team.accept(ann.correct("2027-02", 30, 300, " "))
    expect chief.send(Server.reports.list(ann.stretch))[0].remarks.size == 21
  })
}

// ## Through the page

test "an editor hands in a month, the chief returns it, and it's corrected and accepted"
    with test_tabs {
  play(() => {
    Team { chief, ann, .. } = under_way()
    (tab, office) =
      (ann.client.open_tab("/stretches/{ann.stretch}"), chief.open_tab("/stretches/{ann.stretch}"))
    tab.click("Hand in February 2027")
    expect tab.texts(css("option"))
      == ["March 2027", "February 2027", "November 2026", "October 2026", "September 2026"]
    tab.type("Entries finished", "40")
    tab.type("Lines used", "900")
    expect tab.is_visible("Accepting this takes the average left from 8.5 to 5.0 lines.")
    tab.click("Hand in")

    expect becomes_true(15s, () => office.is_visible("40 entries in 900 lines, or 22.5 each"))
    office.click("Return A–B, February 2027")
    office.type("What should change?", "Is that 90?")
    office.click("Return it")

    expect becomes_true(15s, () => tab.is_visible("Is that 90?"))
    tab.click("Correct A–B, February 2027")
    tab.type("Lines used", "100")
    tab.click("Hand in again")
    expect becomes_true(15s, () => office.is_visible("With the chief"))
    office.click("Accept A–B, February 2027")
    expect office.is_visible("10.0 lines each")
    expect office.texts(css(".report h3")) == ["February 2027", "January 2027", "December 2026"]
  })
}

test "a refusal keeps what was typed, and a report is handed in once on a bad network"
    with test_tabs {
  play(() => {
    cy = at_work().cy
    tab = cy.client.open_tab("/stretches/{cy.stretch}")
    tab.click("Hand in February 2027")
    tab.type("Entries finished", "81")
    tab.type("Lines used", "90")
    tab.click("Hand in")
    expect tab.is_visible("This stretch has 80 entries left to report.")

    tab.type("Entries finished", "8")
    tab.set_network(each(:lost_request(1), :lost_reply(1)))
    tab.click("Hand in")
    wait(45s)
    expect tab.count(css(".report")) == 1 and tab.count(css("dialog")) == 0
    expect tab.is_visible("8 entries in 90 lines, or 11.3 each")
      and tab.is_visible("Hand in a month")

    tab.click("Withdraw D–E, February 2027")
    tab.click("Withdraw")
    expect tab.is_visible("No reports have been handed in yet.")
  })
}

test "a report that was accepted once says what it holds, and can only be corrected"
    with test_tabs {
  play(() => {
    team = under_way()
    bo = team.bo
    team.send_back(bo.report("2027-01"))
    tab = bo.client.open_tab("/stretches/{bo.stretch}")
    expect tab.is_visible("Withdraw C, February 2027")
      and not tab.is_visible("Withdraw C, January 2027")
    tab.click("Correct C, January 2027")
    tab.type("Lines used", "100")
    tab.click("Hand in again")
    expect tab.is_visible("50 entries in 100 lines, or 2.0 each")
    expect tab.is_visible("Until it's accepted, this counts as at least 300 lines used.")
    expect read_account(tab) == [
      "Allowance | 2,000",
      "Used, in 0 entries | 0",
      "Handed in, not yet accepted | −450",
      "Reserved: 4 each for 250 entries | −1,000",
      "The most that can be given | 550",
    ]
  })
}

test "a colleague reads a stretch's reports, but has no buttons for them" with test_tabs {
  play(() => {
    Team { ann, bo, .. } = under_way()
    tab = ann.client.open_tab("/stretches/{bo.stretch}")
    expect tab.texts(css(".report .badge")) == ["With the chief", "Accepted"]
    expect tab.count(css(".report button, main header button")) == 0
  })
}

test "a month that's handed in elsewhere isn't filed again under another month" with test_tabs {
  play(() => {
    cy = at_work().cy
    tab = cy.client.open_tab("/")
    tab.click("Hand in February 2027")
    tab.type("Entries finished", "8")
    tab.type("Lines used", "90")
    _ = cy.hand_in("2027-02", 8, 90)
    wait(15s)
    tab.click("Hand in")
    expect tab.is_visible("There's already a report for February 2027.")
  })
}
