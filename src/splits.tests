import calls { Edit }
import tasks
import test_tabs { BrowserTab, css }
import server/scenarios
import ../share/outlook { Outlook }
import ../share/terms { Heading }
import ./account { signed_in }
import ./desk
import ./main { play }
import ./people
import ./proposals
import ./reports
import ./requests
import ./team { Editor, Team, december_accepted, halves, month, set_clock, usual_split }
import ./volumes

with scenarios

const untouched: List<Text> = ["A–C Cy 200 2000", "D Bo 100 1000"]
const as_usual: List<Text> = ["A–B Cy 140 1440", "C Dee 60 560", "D Bo 100 1000"]

fn Team.is_open(self, proposal: Str) -> Bool {
  @chief.send(Server.proposals.open_for(@cy.stretch))?.id == proposal
}

test "the usual split makes a stretch that has no pace, and can give at once" {
  play(() => {
    team = december_accepted()
    Team { chief, volume, cy, bo, .. } = team
    proposal = team.propose(team.dee, usual_split())
    expect chief.send(Server.proposals.agree(proposal)) fails e and e.kind is :forbidden
    expect team.dee.agree(proposal) fails e and e.kind is :not_found
    expect team.stretches() == untouched

    cy.agree(proposal)
    expect team.stretches() == as_usual
    (kept, passed) = (team.stretch("A–B"), team.stretch("C"))
    expect kept.id == cy.stretch and (kept.room.overrun(), kept.room.spare()) == (240, 480)
    expect passed.room.accepted.average() is none and passed.room.spare() == 320
    whole = chief.send(Server.volumes.get(volume))
    expect Outlook(whole.stretches.map(it => it.room)).entries == 300 and whole.terms.total == 3_000

    dee = team.dee.on(passed.id)
    dee.give(bo.ask(dee, 320), 320)
    expect dee.hand_in("2026-12", 1, 9) fails e
      and e.message == "Work on this stretch starts in January 2027."
    _ = dee.hand_in("2027-01", 1, 9)
  })
}

test "a split's terms are checked when it's proposed" {
  play(() => {
    team = december_accepted()
    for split in [
      usual_split(lines: 239),
      usual_split(lines: 1_041),
      usual_split(entries: 151, lines: 1_400),
      usual_split(passed: "B–C"),
      usual_split(passed: "C–D"),
    ] {
      expect team.propose(team.dee, split) fails e and e.kind is :invalid
    }

    expect post_split(team, entries: 0) == 400 and post_split(team, entries: 60) == 200
    team.chief.send(Server.proposals.withdraw(team.chief.send(Server.desk.get()).proposed[0].id))
    for split in [
      usual_split(lines: 240),
      usual_split(lines: 1_040),
      usual_split(entries: 150, lines: 1_400),
      usual_split(kept: "C", passed: "A–B"),
    ] {
      team.chief.send(Server.proposals.withdraw(team.propose(team.dee, split)))
    }

    team.cy.agree(team.propose(team.dee, usual_split(kept: "A–Cm", passed: "Cn–C")))
    expect team.propose(team.dee, usual_split(kept: "A", passed: "B–C")) fails e
      and e.message == "B–C isn't within A–Cm."
  })
}

// No `Split` has 0 entries, so this writes the call by hand, and returns its status.
fn post_split(team: Team, entries: Int) -> Int {
  spans = `"kept": {"first": "A", "last": "B"}, "passed": {"first": "C", "last": "C"}`
  ids = "\"stretch_id\": \"{team.cy.stretch}\", \"successor_id\": \"{team.dee.id}\""
  body = "\{{ids}, \"split\": \{{spans}, \"entries\": {entries}, \"lines\": 560}}"
  team.chief.post("/_calls/proposals/propose", body).status()
}

test "of a gift and a split at the same moment, only one takes the spare lines" {
  play(() => {
    team = december_accepted()
    Team { cy, bo, dee, .. } = team
    (request, proposal) = (bo.ask(cy, 800), team.propose(dee, usual_split(lines: 1_000)))
    gift_goes_first = each(true, false)
    simulate(only: [], () => {
      replies = tasks.map_index(2, i => if (i == 0) == gift_goes_first {
        cy.client.post_call(Server.requests.give(request, 800, ""))
      } else {
        cy.client.post_call(Server.proposals.agree(proposal))
      })

      expect replies.count(it => it.status() == 200) == 1
      if team.is_open(proposal) {
        expect team.stretches() == ["A–C Cy 200 1200", "D Bo 100 1800"]
      } else {
        expect team.stretches() == ["A–B Cy 140 1000", "C Dee 60 1000", "D Bo 100 1000"]
        expect cy.give(request, 41) fails e and e.message.contains("40 lines to spare")
        cy.give(request, 40)
      }
    })
  })
}

test "a stretch is split once, even if the server crashes or its disk fails" {
  play(() => {
    team = december_accepted()
    agreeing = Server.proposals.agree(team.propose(team.dee, usual_split()))
    same_call = team.cy.client.with_header("idempotency-key", "the-split")
    _ = simulate(() => same_call.post_call(agreeing))
    same_call.send(agreeing)
    expect team.stretches() == as_usual
  })
}

test "a refused agreement says why, changes nothing and leaves the proposal open" {
  play(() => {
    team = december_accepted(is_cy_late: true)
    cy = team.cy
    expect cy.client.send(Server.desk.waiting_count()) == 1
    expect team.stretch("A–C").due == month("2026-12")
    proposal = team.propose(team.dee, usual_split())
    expect cy.client.send(Server.desk.waiting_count()) == 2
    expect cy.agree(proposal) fails e and e.message.contains("December 2026")

    (_, january) = (cy.hand_in("2026-12", 50, 600), cy.hand_in("2027-01", 91, 100))
    expect cy.agree(proposal) fails e
      and e.message == "Only unreported entries can go, and the stretch has 59."
    expect team.stretches() == untouched and team.history().is_empty() and team.is_open(proposal)
    cy.withdraw(january)
    cy.agree(proposal)
    expect team.stretches() == as_usual
  })
}

test "a stretch that was taken isn't split for 30 days, even once it's been passed on" {
  play(() => {
    team = december_accepted()
    Team { cy, dee, .. } = team
    team.take_from(cy, dee.id)
    set_clock("2027-01-09T12:00:00Z")
    dee.agree(team.propose(team.bo))
    proposal = team.propose(dee, usual_split())

    set_clock("2027-02-01T12:00:00Z")
    bo = Editor { ..team.bo, client: signed_in("bo"), stretch: cy.stretch }
    _ = bo.hand_in("2027-01", 0, 0)
    set_clock("2027-02-07T11:59:00Z")
    expect bo.agree(proposal) fails e and e.message.ends_with("until 7 February 2027, 12:00 UTC.")
    set_clock("2027-02-07T12:01:00Z")
    bo.agree(proposal)
    part = Team { ..team, chief: signed_in("chief") }.stretch("C")
    expect bo.client.send(Server.reports.unreported(part.id)).months == [month("2027-02")]
    expect part.due is none and part.waits_until is none
  })
}

test "a split can be declined, is refused once its successor is disabled, and ends in a handover" {
  play(() => {
    team = december_accepted()
    Team { chief, cy, bo, dee, .. } = team
    first = team.propose(dee, usual_split())
    expect [bo, dee].all(it => it.client.send(Server.proposals.open_for(cy.stretch)) is none)
    expect team.propose(bo) fails e and e.message.starts_with("A–C already has a proposal.")
    cy.client.send(Server.proposals.decline(first))
    expect chief.send(Server.desk.get()).proposed.map(it => it.outcome) == [some(:declined)]
    expect team.history().is_empty()

    second = team.propose(dee, usual_split())
    chief.send(Server.people.set_disabled(dee.id, true))
    expect cy.agree(second) fails e and e.message == "Dee is no longer on the team."
    team.take_from(cy, bo.id)
    expect chief.send(Server.desk.get()).proposed[0].outcome is some(:ended)
    expect bo.agree(second) fails e and e.kind is :not_found
  })
}

test "a part can stay with the same editor, be split again, and owe its own first month" {
  play(() => {
    team = december_accepted()
    Team { chief, cy, dee, .. } = team
    cy.agree(team.propose(cy, usual_split()))
    again = usual_split(kept: "C–Cm", passed: "Cn–C", entries: 20, lines: 100)
    cy.agree(chief.send(Server.proposals.propose(team.stretch("C").id, dee.id, again)))
    expect team.stretches()[..3] == ["A–B Cy 140 1440", "C–Cm Cy 40 460", "Cn–C Dee 20 100"]
    set_clock("2027-02-01T00:00:00Z")
    expect team.stretch("Cn–C").due == month("2027-01")
  })
}

test "a part's reports start from the volume's first month if that's later, even once corrected" {
  play(() => {
    Team { chief, volume, cy, bo, .. } = halves(first_month: "2027-03")
    split = usual_split(kept: "A–Am", passed: "An–A")
    cy.agree(chief.send(Server.proposals.propose(cy.stretch, bo.id, split)))
    part = bo.on(chief.send(Server.volumes.get(volume)).stretches[1].id)
    expect part.hand_in("2027-01", 1, 9) fails e and e.message.ends_with("starts in March 2027.")

    was = Heading { title: "Volume I", first_month: month("2027-03") }
    earlier = Heading { ..was, first_month: month("2026-11") }
    _ = chief.send(Server.volumes.correct(volume, Edit.of(was, earlier)))
    expect bo.client.send(Server.reports.unreported(part.stretch)).months == [month("2027-01")]
  })
}

// ## Through the page

// The chief enters the usual split, but for its entries and lines.
fn Team.begin_split(self) -> BrowserTab {
  tab = @chief.open_tab("/stretches/{@cy.stretch}")
  tab.click("Propose passing it on")
  tab.click("A part")
  tab.type("New editor", "Dee (dee@example.com)")
  tab.type("Staying, from", "A")
  tab.type("Staying, through", "B")
  tab.type("Going, from", "C")
  tab.type("Going, through", "C")
  tab
}

test "both people see what each part is left with before they commit" with test_tabs {
  play(() => {
    team = december_accepted()
    office = team.begin_split()
    office.type("Entries that go", "60")
    expect office.value("Lines that go") == "560"
    expect office.texts(css("dialog :is(.range, .trade p)")) == [
      "From 240 to 1,040 lines can go. Suggested: 560.",
      "Staying: 140 entries and 1,440 lines, with an average left of 9.3",
      "Going: 60 entries and 560 lines, with an average left of 9.3",
    ]
    office.click("Propose")
    expect team.stretches() == untouched

    // A gift since the proposal changes what Cy would be left with.
    team.cy.give(team.bo.ask(team.cy, 90), 90)
    tab = team.cy.client.open_tab("/")
    expect tab.is_visible("Split A–C: Cy keeps A–B, and Dee takes C")
    tab.click("Agree to the proposal for A–C")
    expect tab.texts(css("dialog .trade > *")) == [
      "A–B: 140 entries and 1,350 lines, with an average left of 8.3",
      "330 lines over",
      "C: 60 entries and 560 lines, with an average left of 9.3",
      "No pace yet",
    ]
    tab.click("Pass it on")
    expect team.stretches() == ["A–B Cy 140 1350", "C Dee 60 560", "D Bo 100 1090"]
  })
}

test "the suggestion follows the entries until other lines are entered" with test_tabs {
  play(() => {
    team = december_accepted()
    tab = team.begin_split()
    tab.type("Entries that go", "0")
    tab.click("Propose")
    expect tab.is_visible("Enter from 1 to 1,000,000 entries.")
    tab.type("Entries that go", "151")
    expect tab.texts(css(".range")) == ["Only unreported entries can go, and the stretch has 150."]
    tab.type("Entries that go", "2")
    expect tab.value("Lines that go") == "18"
    tab.type("Entries that go", "150")
    expect tab.value("Lines that go") == "1400"
      and tab.has_text(css(".trade"), "nothing left to write")
    tab.type("Lines that go", "1041")
    tab.type("Entries that go", "60")
    expect tab.value("Lines that go") == "1041" and tab.count(css(".trade")) == 0
    tab.click("Propose")
    expect tab.texts(css(".form-error")) == ["From 240 to 1,040 lines can go with 60 entries."]

    tab.click("All of it")
    tab.click("Propose")
    expect tab.is_visible("Pass A–C from Cy to Dee")
  })
}

test "while a report is waiting, the form suggests no more lines than can go" with test_tabs {
  play(() => {
    team = december_accepted(is_cy_late: true)
    _ = team.cy.hand_in("2026-12", 50, 600)
    tab = team.begin_split()
    tab.type("Entries that go", "60")
    expect tab.value("Lines that go") == "560"
    tab.type("Entries that go", "150")
    expect tab.value("Lines that go") == "1200"
    expect tab.texts(css(".range")) == ["From 600 to 1,200 lines can go. Suggested: 1,200."]
    tab.click("Propose")
    expect tab.is_visible("C takes 150 entries and 1,200 lines with it.")
  })
}

test "an editor with a report due is told so, and the chief's desk says if they decline"
    with test_tabs {
  play(() => {
    team = december_accepted(is_cy_late: true)
    _ = team.propose(team.dee, usual_split())
    tab = team.cy.client.open_tab("/")
    expect tab.is_visible("2 things are waiting for you.")
    expect tab.is_visible("It can't be split until its report for December 2026 is handed in.")
    tab.click("Agree to the proposal for A–C")
    tab.click("Pass it on")
    expect tab.has_text(css(".form-error"), "December 2026")
    tab.click("Cancel")
    tab.click("Decline the proposal for A–C")
    expect team.chief.open_tab("/").texts(css(".proposal :is(.badge, .terms)"))
      == ["Cy declined", "C takes 60 entries and 560 lines with it."]
  })
}

test "each part's account shows the lines that were passed, apart from gifts" with test_tabs {
  play(() => {
    team = december_accepted()
    Team { chief, cy, bo, .. } = team
    cy.give(bo.ask(cy, 100), 100)
    cy.agree(team.propose(team.dee, usual_split()))
    if each(false, true) {
      scenarios.kill()
      scenarios.start([])
    }

    expect team.account("A–B") == [
      "Allotted by the chief | 2,000",
      "Given to colleagues | −100",
      "Passed on by splitting | −560",
      "Allowance | 1,340",
    ]
    expect team.account("C") == ["Passed to it in a split | 560", "Allowance | 560"]

    dee = team.dee.on(team.stretch("C").id)
    bo.give(dee.ask(bo, 30), 30)
    again = usual_split(kept: "C–Cm", passed: "Cn–C", entries: 20, lines: 100)
    dee.agree(chief.send(Server.proposals.propose(dee.stretch, bo.id, again)))
    expect team.account("C–Cm") == [
      "Passed to it in a split | 560",
      "Gained from colleagues | 30",
      "Passed on by splitting | −100",
      "Allowance | 490",
    ]
  })
}
