import server/scenarios
import ./main { play }
import ./team { Team, at_work, month, planning }

with scenarios

test "a report is returned, corrected and accepted, and its remarks stay between those two" {
  play(() => {
    Team { chief, ann, bo, .. } = at_work()
    chief.send(Server.reports.send_back(ann.hand_in("2027-02", 30, 900, "Long ones."), "Recount."))
    expect ann.report("2027-02").value.status is :returned

    figures = Figures { entries: 30, lines: 390 }
    ann.client.send(Server.reports.correct(ann.report("2027-02"), figures, " "))
    chief.send(Server.reports.accept(ann.report("2027-02")))
    accepted = ann.report("2027-02").value
    expect accepted.status is :accepted and accepted.figures == figures

    for reader in [copy chief, copy ann.client] {
      remarks = copy reader.send(Server.reports.list(ann.stretch))[0].remarks
      expect remarks.map(it => "{it.author}: {it.text}")
        == ["Ann: Long ones.", "Chief editor: Recount."]
    }

    expect bo.client.send(Server.reports.list(ann.stretch))[0].remarks.is_empty()
  })
}

test "a report that can't be right is refused, with the reason" {
  play(() => {
    ann = at_work().ann
    _ = ann.hand_in("2026-09", 290, 2_000)
    expect ann.hand_in("2026-09", 1, 9) fails e
      and e.message == "There's already a report for September 2026."
    expect ann.hand_in("2026-08", 1, 9) fails e
      and e.message == "Work on this volume starts in September 2026."
    expect ann.hand_in("2027-04", 1, 9) fails e and e.message == "April 2027 hasn't begun yet."
    expect ann.hand_in("9999-12", 1, 9) fails e and e.message == "December 9999 hasn't begun yet."
    expect ann.hand_in("2027-03", 11, 99) fails e
      and e.message == "This stretch has 10 entries left to report."
    expect ann.hand_in("2027-03", 9, 8) fails e and e.message.contains("swapped")

    // Lines that were used are recorded, even beyond the allowance.
    last = ann.hand_in("2027-03", 10, 5_000)
    ann.client.send(Server.reports.correct(last, Figures { entries: 10, lines: 10 }, ""))
  })
}

test "nobody reports on a stretch that's only planned" {
  play(() => {
    expect planning().ann.hand_in("2027-02", 1, 9) fails e and e.kind is :not_found
  })
}

test "only its editor hands in, corrects or withdraws a report, and only a chief decides" {
  play(() => {
    Team { chief, ann, bo, .. } = at_work()
    (seen, figures) = (ann.hand_in("2027-02", 30, 300), Figures { entries: 1, lines: 9 })
    for other in [copy chief, copy bo.client] {
      for call in [
        Server.reports.hand_in(ann.stretch, month("2027-01"), figures, ""),
        Server.reports.correct(seen, figures, ""),
        Server.reports.withdraw(seen),
      ] {
        expect other.send(call) fails e and e.message == "Only the editor of A–B can do that."
      }
    }

    expect ann.client.send(Server.reports.accept(seen)) fails e and e.kind is :forbidden
    expect ann.client.send(Server.reports.send_back(seen, "No.")) fails e and e.kind is :forbidden
  })
}

test "a chief doesn't decide on a report that has been corrected or withdrawn since they saw it" {
  play(() => {
    Team { chief, ann, .. } = at_work()
    seen = ann.hand_in("2027-02", 30, 300)
    ann.client.send(
      Server.reports.correct(seen, Figures { entries: 30, lines: each(300, 3_000) }, "")
    )
    expect chief.send(Server.reports.accept(seen)) fails e and e.code == "changed_elsewhere"
    expect chief.send(Server.reports.send_back(seen, "No.")) fails e
      and e.code == "changed_elsewhere"

    ann.client.send(Server.reports.withdraw(ann.report("2027-02")))
    expect chief.send(Server.reports.accept(seen)) fails e
      and e.message == "That report has been withdrawn."
    _ = ann.hand_in("2027-02", 300, 3_000)  // The month and its entries are free again.
  })
}

test "an accepted report can only be changed once the chief has returned it, with a reason" {
  play(() => {
    Team { chief, ann, .. } = at_work()
    chief.send(Server.reports.accept(ann.hand_in("2027-02", 30, 300)))
    seen = ann.report("2027-02")
    expect ann.client.send(Server.reports.withdraw(seen)) fails e
      and e.message.contains("ask the chief")
    expect chief.send(Server.reports.accept(seen)) fails e
      and e.message == "This report was already accepted."
    expect chief.send(Server.reports.send_back(seen, " ")) fails e
      and e.message == "Tell the editor what to change."
    chief.send(Server.reports.send_back(seen, "That was January's."))
    ann.client.send(Server.reports.withdraw(ann.report("2027-02")))
  })
}
