import tasks
import test_tabs { css }
import server/scenarios { becomes_true, kill, start, wait }
import ../share/wording
import ./account { signed_in }
import ./desk
import ./history
import ./main { play }
import ./proposals
import ./requests
import ./team { Editor, Team, december_accepted, set_clock, usual_split }

with scenarios

// Cy has given Bo 300 lines, so A–C has 1,700 and D has 1,300. The text is the request's id.
fn after_gift() -> (Team, Text) {
  team = december_accepted()
  gift = team.bo.ask(team.cy, 300)
  team.cy.give(gift, 300)
  (team, gift)
}

fn Team.history_of(self, label: Str) -> List<Text> {
  @dee.client.send(Server.history.of_stretch(@stretch(label).id)).map(it => it.text)
}

const the_gift = "Cy gave 300 lines from A–C to D."
const settled = "This gift was settled by handing back 120 lines, so no more can go back."

test "a whole gift goes back at once, and puts nothing on a desk" {
  play(() => {
    (team, gift) = after_gift()
    Team { chief, cy, bo, .. } = team
    expect team.stretch("A–C").room.overrun() == 700
    bo.hand_back(gift, 300)
    expect team.allowances() == [2_000, 1_000] and team.stretch("A–C").room.overrun() == 400
    expect chief.send(Server.requests.list(cy.stretch))
        .map(it => (it.answer?.verdict, it.handed_back))
      == [(some(:given(300)), some(300))]
    expect [chief, cy.client, bo.client].all(it => it.send(Server.desk.waiting_count()) == 0)
    for events in [team.history(), team.history_of("A–C"), team.history_of("D")] {
      expect events == ["Bo handed back 300 lines from D to A–C.", the_gift]
    }
  })
}

test "from 1 line to the whole gift goes back, and a part settles it" {
  play(() => {
    (team, gift) = after_gift()
    Team { cy, bo, .. } = team
    nothing = "\{\"id\": \"{gift}\", \"lines\": {each(0, -1)}}"
    expect bo.client.post("/_calls/requests/hand_back", nothing).status() == 400
    expect bo.hand_back(gift, 301) fails e and e.message == "The gift was only 300 lines."
    bo.hand_back(gift, 120)
    expect bo.hand_back(gift, 1) fails e and e.message == settled
    expect team.allowances() == [1_820, 1_180]

    smaller = bo.ask(cy, 50)
    cy.give(smaller, 20)
    expect bo.hand_back(smaller, 21) fails e and e.message == "The gift was only 20 lines."
    bo.hand_back(smaller, 20)
    expect team.allowances() == [1_820, 1_180]
  })
}

test "only the receiver hands back, and only a request that was granted" {
  play(() => {
    (team, gift) = after_gift()
    Team { chief, cy, bo, dee, .. } = team
    for client in [chief, cy.client] {
      expect client.send(Server.requests.hand_back(gift, 1)) fails e
        and e.message == "Only the editor of D can do that."
    }

    expect dee.hand_back(gift, 1) fails e and e.kind is :not_found

    declined = bo.ask(cy, 10)
    cy.client.send(Server.requests.decline(declined, ""))
    withdrawn = bo.ask(cy, 10)
    bo.client.send(Server.requests.withdraw(withdrawn))
    for request in [declined, withdrawn, bo.ask(cy, 10)] {
      expect bo.hand_back(request, 1) fails e
        and e.message == "No lines were given for this request."
    }

    expect team.allowances() == [1_700, 1_300]
    expect team.history() == [the_gift]
  })
}

test "of two handings back of one gift at the same moment, exactly one goes through" {
  play(() => {
    (team, gift) = after_gift()
    amounts = each([100, 200], [200, 100])
    simulate(only: [], () => {
      replies = tasks.map_index(
        2,
        i => team.bo.client.post_call(Server.requests.hand_back(gift, amounts[i])),
      )
      expect replies.count(it => it.status() == 200) == 1
      expect replies.count(it => it.contains("This gift was settled")) == 1
      moved = amounts[if replies[0].status() == 200 { 0 } else { 1 }]
      expect team.allowances() == [1_700 + moved, 1_300 - moved]
      expect team.history() == ["Bo handed back {moved} lines from D to A–C.", the_gift]
    })
  })
}

test "lines go back once, even if the server crashes or its disk fails" {
  play(() => {
    (team, gift) = after_gift()
    handing_back = Server.requests.hand_back(gift, 120)
    same_call = team.bo.client.with_header("idempotency-key", "the-handing-back")
    _ = simulate(() => same_call.post_call(handing_back))
    same_call.send(handing_back)
    expect team.allowances() == [1_820, 1_180]
  })
}

test "after either stretch is split, the gift belongs to the part that kept the requests" {
  play(() => {
    (team, gift) = after_gift()
    Team { chief, cy, bo, dee, .. } = team
    cy.agree(team.propose(dee, usual_split(lines: 400)))
    halves = usual_split(kept: "Dn–D", passed: "D–Dm", entries: 10, lines: 100)
    bo.agree(chief.send(Server.proposals.propose(bo.stretch, dee.id, halves)))
    expect dee.hand_back(gift, 300) fails e and e.kind is :not_found
    bo.hand_back(gift, 300)
    expect team.stretches()
      == ["A–B Cy 140 1600", "C Dee 60 400", "D–Dm Dee 10 100", "Dn–D Bo 90 900"]
  })
}

test "a gift goes with its stretch to a new editor" {
  play(() => {
    (team, gift) = after_gift()
    Team { chief, bo, dee, .. } = team
    bo.agree(chief.send(Server.proposals.propose(bo.stretch, dee.id, none)))
    expect bo.hand_back(gift, 100) fails e and e.kind is :not_found
    dee.hand_back(gift, 100)
    expect team.allowances() == [1_800, 1_200]
    expect team.history()[0] == "Dee handed back 100 lines from D to A–C."

    dee.agree(chief.send(Server.proposals.propose(bo.stretch, bo.id, none)))
    expect team.history()[1]
      == "Dee handed back 100 lines from D to A–C. That was an earlier editor of D."
    expect team.history().last() == the_gift
    expect bo.hand_back(gift, 200) fails e and e.message.starts_with("This gift was settled")
  })
}

test "a handing back keeps its own time and the letters of that time, even after a restart" {
  play(() => {
    (team, gift) = after_gift()
    Team { chief, volume, cy, bo, dee, .. } = team
    cy.agree(team.propose(dee, usual_split(lines: 400)))
    set_clock("2027-01-20T08:30:00Z")
    bo.hand_back(gift, 300)
    if each(false, true) {
      kill()
      start([])
    }

    handing_back = "Bo handed back 300 lines from D to A–B."
    split = "Chief editor proposed that A–C be split, and Cy agreed. Cy kept A–B, and Dee took C, with 60 entries and 400 lines."
    expect team.stretches() == ["A–B Cy 140 1600", "C Dee 60 400", "D Bo 100 1000"]
    expect team.history() == [handing_back, split, the_gift] and team.history_of("C") == [split]
    expect wording.moment(chief.send(Server.history.list(volume))[0].at)
      == "20 January 2027, 08:30 UTC"

    cy.agree(team.propose(dee, usual_split(kept: "A", passed: "B", entries: 10, lines: 100)))
    halves = usual_split(kept: "D–Dm", passed: "Dn–D", entries: 10, lines: 100)
    bo.agree(chief.send(Server.proposals.propose(bo.stretch, dee.id, halves)))
    expect team.history()[2..] == [handing_back, split, the_gift]
  })
}

test "handing back doesn't use up a stretch's requests, and isn't stopped by their limit" {
  play(() => {
    (team, gift) = after_gift()
    Team { cy, bo, .. } = team
    bo.hand_back(gift, 1)
    for _ in 0..19 {
      request = bo.ask(cy, 1)
      cy.give(request, 1)
      bo.hand_back(request, 1)
    }

    expect bo.ask(cy, 1) fails e and e.message.contains("20 times this month")
    _ = cy.ask(bo, 1)
    expect team.allowances() == [1_701, 1_299]
  })
}

// ## The limits on giving

test "lines that are used or reserved don't go back" {
  play(() => {
    (team, gift) = after_gift()
    _ = team.bo.hand_in("2027-01", 10, 740)
    expect team.bo.hand_back(gift, 101) fails e
      and e.message.starts_with("You have 100 lines to spare.")
    team.bo.hand_back(gift, 100)
    expect team.allowances() == [1_800, 1_200]
  })
}

test "of a gift and a handing back at the same moment, only one takes the spare lines" {
  play(() => {
    (team, gift) = after_gift()
    request = team.cy.ask(team.bo, 600)
    calls = [Server.requests.give(request, 600, ""), Server.requests.hand_back(gift, 300)]
    first = each(0, 1)
    simulate(only: [], () => {
      replies = tasks.map_index(2, i => team.bo.client.post_call(calls[(first + i) % 2]))
      expect replies.count(it => it.status() == 200) == 1
      expect replies.count(it => it.contains("lines to spare.")) == 1
      expect team.allowances() is [2_300, 700] | [2_000, 1_000]
    })
  })
}

test "a gift goes back years later, once its receiver has no report due, even if its giver has" {
  play(() => {
    (team, gift) = after_gift()
    set_clock("2030-06-15T12:00:00Z")
    bo = Editor { ..team.bo, client: signed_in("bo") }
    expect bo.hand_back(gift, 300) fails e
      and e.message == "Hand in your report for May 2030 before you give lines."
    _ = bo.hand_in("2030-05", 0, 0)
    bo.hand_back(gift, 300)
    expect Team { ..team, chief: signed_in("chief") }.allowances() == [2_000, 1_000]
  })
}

test "a stretch that was taken hands nothing back for 30 days, but can have lines handed back" {
  play(() => {
    (team, gift) = after_gift()
    Team { cy, bo, dee, .. } = team
    returned_favor = cy.ask(bo, 50)
    bo.give(returned_favor, 50)
    team.take_from(bo, dee.id)
    cy.hand_back(returned_favor, 50)

    set_clock("2027-02-07T11:59:00Z")
    successor = Editor { ..dee, client: signed_in("dee"), stretch: bo.stretch }
    _ = successor.hand_in("2027-01", 0, 0)
    expect successor.hand_back(gift, 1) fails e
      and e.message.ends_with("until 7 February 2027, 12:00 UTC.")
    set_clock("2027-02-07T12:01:00Z")
    successor.hand_back(gift, 300)
    expect Team { ..team, chief: signed_in("chief") }.allowances() == [2_000, 1_000]
  })
}

// ## Through the page

const its_button = "Hand back the gift of 300 lines from A–C"

test "the form offers the whole gift, and the request then shows both figures" with test_tabs {
  play(() => {
    (team, _) = after_gift()
    tab = team.bo.requests_tab()
    expect tab.texts(css(".request button")) == ["Hand back"]
    tab.click(its_button)
    expect tab.value("Lines to hand back") == "300" and tab.count(css("dialog .alert")) == 0
    expect tab.texts(css(".trade > *")) == [
      "D goes from 13.3 to 10.0 lines an entry",
      "An exact fit",
      "A–C goes from 7.3 to 9.3 lines an entry",
      "400 lines over",
    ]
    tab.set_network(each(:ok, :lost_reply(1)))
    tab.click("Hand them back")
    wait(45s)
    expect tab.count(css("dialog, .request button")) == 0
    expect tab.texts(css(".request .badge")) == ["300 given", "300 handed back"]
    expect team.allowances() == [2_000, 1_000]
    tab.click("History")
    expect tab.texts(css(".history p")) == ["Bo handed back 300 lines from D to A–C.", the_gift]
    expect team.cy.client.open_tab("/", browser: "cy").is_visible("Nothing is waiting for you.")
  })
}

test "a part is handed back from the desk, and both accounts count it" with test_tabs {
  play(() => {
    (team, _) = after_gift()
    tab = team.bo.client.open_tab("/", browser: "bo")
    tab.click(its_button)
    for (typed, refusal) in [
      ("0", "Enter from 1 to 10,000,000 lines."),
      ("301", "The gift was only 300 lines."),
    ] {
      tab.type("Lines to hand back", typed)
      tab.click("Hand them back")
      expect tab.is_visible(refusal) and tab.count(css(".trade")) == 0
    }

    tab.type("Lines to hand back", "120")
    tab.click("Hand them back")
    expect tab.texts(css(".request :is(.badge, button)")) == ["300 given", "120 handed back"]
    expect team.account("A–C")
      == ["Allotted by the chief | 2,000", "Given to colleagues | −180", "Allowance | 1,820"]
    expect team.account("D")
      == ["Allotted by the chief | 1,000", "Gained from colleagues | 180", "Allowance | 1,180"]

    team.cy.give(team.bo.ask(team.cy, 50), 20)
    tab.reload()
    tab.click("Hand back the gift of 20 lines from A–C")
    expect tab.value("Lines to hand back") == "20"
  })
}

test "an account has a line each for what was given and gained, less what was handed back"
    with test_tabs {
  play(() => {
    (team, gift) = after_gift()
    Team { cy, bo, .. } = team
    second = cy.ask(bo, 100)
    bo.give(second, 100)
    expect team.account("A–C") == account_of("2,000", "−300", "100", "1,800")
    expect team.account("D") == account_of("1,000", "−100", "300", "1,200")

    bo.hand_back(gift, 200)
    expect team.account("A–C") == account_of("2,000", "−100", "100", "2,000")
    expect team.account("D") == account_of("1,000", "−100", "100", "1,000")

    cy.hand_back(second, 100)
    expect team.account("A–C")
      == ["Allotted by the chief | 2,000", "Given to colleagues | −100", "Allowance | 1,900"]
    expect team.account("D")
      == ["Allotted by the chief | 1,000", "Gained from colleagues | 100", "Allowance | 1,100"]
  })
}

fn account_of(allotted: Str, given: Str, gained: Str, allowance: Str) -> List<Text> {
  [
    "Allotted by the chief | {allotted}",
    "Given to colleagues | {given}",
    "Gained from colleagues | {gained}",
    "Allowance | {allowance}",
  ]
}

test "only a gift has the button, and only for its stretch's present editor" with test_tabs {
  play(() => {
    (team, _) = after_gift()
    Team { chief, cy, bo, dee, .. } = team
    cy.client.send(Server.requests.decline(bo.ask(cy, 10), ""))
    bo.client.send(Server.requests.withdraw(bo.ask(cy, 10)))
    tabs = [team.chief_as_editor(), cy, bo, dee].map(it => it.on(bo.stretch).requests_tab())
    expect tabs.map(it => it.count(css(".request"))) == [3, 3, 3, 0]
    expect tabs.map(it => it.count(css(".request button"))) == [0, 0, 1, 0]

    bo.agree(chief.send(Server.proposals.propose(bo.stretch, dee.id, none)))
    for tab in tabs { tab.reload() }
    expect tabs.map(it => it.count(css(".request button"))) == [0, 0, 0, 1]
  })
}

test "an editor who hands back from two tabs is told why one is refused" with test_tabs {
  play(() => {
    (team, _) = after_gift()
    (first, second) = (team.bo.requests_tab(), team.bo.requests_tab())
    for (tab, lines) in [(first, "120"), (second, "200")] {
      tab.click(its_button)
      tab.type("Lines to hand back", lines)
    }

    second.set_network(:late_request(2s))
    second.click("Hand them back")
    first.click("Hand them back")
    expect becomes_true(15s, () => second.screen().contains(settled))
    expect team.allowances() == [1_820, 1_180]
  })
}

test "an old gift still has its button, and the form says what's in the way" with test_tabs {
  play(() => {
    (team, _) = after_gift()
    set_clock("2028-01-08T12:00:00Z")
    bo = Editor { ..team.bo, client: signed_in("bo") }
    tab = bo.requests_tab()
    tab.click(its_button)
    expect tab.texts(css("dialog .alert"))
      == ["Hand in your report for December 2027 before you give lines."]

    _ = bo.hand_in("2027-12", 10, 740)
    expect becomes_true(
      15s,
      () => tab.has_text(css("dialog .alert"), "You have 100 lines to spare."),
    )
    expect tab.value("Lines to hand back") == "300"

    Team { ..team, chief: signed_in("chief") }.take_from(bo, team.dee.id)
    successors = Editor { ..team.dee, client: signed_in("dee"), stretch: bo.stretch }.requests_tab()
    successors.click(its_button)
    expect successors.has_text(css("dialog .alert"), "nothing until 7 February 2028, 12:00 UTC.")
  })
}
