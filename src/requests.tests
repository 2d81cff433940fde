import calls
import tasks
import test_tabs { css }
import server/scenarios { becomes_true, kill, start, wait }
import ./main { play }
import ./team { Team, at_work, open_volume, stretch_terms, under_way, volume_terms }
import ./plans
import ./stretches
import ./history

with scenarios

test "lines move when they're given, and no more than were asked for" {
  play(() => {
    team = at_work()
    team.bo.catch_up()
    request = team.ann.ask(team.bo, 500)
    expect team.allowances() == [3_000, 2_000, 1_000]
    expect team.bo.give(request, 501) fails e and e.message == "They only asked for 500 lines."
    team.bo.give(request, 300)
    kill()
    start([])
    expect team.bo.give(request, 200) fails e
      and e.message == "This request has already been answered."
    expect team.allowances() == [3_300, 1_700, 1_000]
  })
}

test "nobody answers for the giver, or withdraws for the asker, not even the chief" {
  play(() => {
    Team { chief, ann, bo, cy, .. } = at_work()
    request = ann.ask(bo, 500)
    for call in [Server.requests.give(request, 500, ""), Server.requests.decline(request, "")] {
      expect chief.send(call) fails e and e.message == "Only the editor of C can do that."
      expect ann.client.send(call) fails e and e.kind is :forbidden
      expect cy.client.send(call) fails e and e.kind is :not_found
    }

    expect bo.client.send(Server.requests.withdraw(request)) fails e and e.kind is :forbidden
    expect chief.send(Server.requests.ask(cy.stretch, bo.stretch, 5, "")) fails e
      and e.kind is :forbidden
  })
}

test "a request that's withdrawn or declined moves nothing, and can be made again" {
  play(() => {
    team = at_work()
    Team { ann, bo, .. } = team
    first = ann.ask(bo, 500)
    expect ann.ask(bo, 100) fails e and e.message.contains("Bo hasn't answered your last request.")
    ann.client.send(Server.requests.withdraw(first))
    expect bo.give(first, 500) fails e and e.message == "This request has been withdrawn."

    second = ann.ask(bo, 100)
    bo.client.send(Server.requests.decline(second, "Sorry."))
    expect bo.give(second, 100) fails e and e.message == "This request has already been answered."
    expect team.allowances() == [3_000, 2_000, 1_000]
  })
}

test "an editor can't bury a colleague in requests" {
  play(() => {
    Team { ann, bo, cy, .. } = at_work()
    ann.catch_up()
    for _ in 0..20 { ann.client.send(Server.requests.withdraw(ann.ask(bo, 1))) }
    expect ann.ask(bo, 1) fails e
      and e.message == "You've asked C 20 times this month, which is the limit."

    // This stops nobody else from asking Bo, and doesn't stop Ann from asking or giving.
    _ = (cy.ask(bo, 1), ann.ask(cy, 1))
    ann.give(bo.ask(ann, 1), 1)
  })
}

test "lines are only asked of another stretch in the same volume that can spare them" {
  play(() => {
    Team { chief, ann, bo, .. } = at_work()
    sequel = chief.send(Server.plans.add(volume_terms()))
    stretch =
      chief.send(Server.plans.add_stretch(sequel, stretch_terms("F", "G", bo.id, 10, 6_000)))
    open_volume(chief, sequel)

    expect ann.ask(bo.on(stretch), 5) fails e and e.message.contains("same volume")
    expect ann.ask(ann, 5) fails e and e.message.contains("another stretch")
    expect ann.ask(bo, 1_001) fails e and e.message == "Bo has 1,000 lines to spare."
  })
}

test "lines that were used after the request came can't be given, whatever the chief has said" {
  play(() => {
    team = at_work()
    Team { ann, bo, .. } = team
    request = ann.ask(bo, 1_000)
    report = bo.hand_in("2027-02", 50, 700)
    expect bo.give(request, 301) fails e and e.message.contains("You have 300 lines to spare.")
    team.send_back(report)
    expect bo.give(request, 301) fails e and e.message.contains("You have 300 lines to spare.")

    // Accepting the 50 entries frees the 200 lines that were reserved for them.
    team.accept(bo.correct("2027-02", 50, 700))
    expect bo.give(request, 501) fails e and e.message.contains("You have 500 lines to spare.")
    bo.give(request, 500)
  })
}

test "lines that were accepted can't be freed for giving by redoing a returned report" {
  play(() => {
    team = at_work()
    Team { ann, cy, .. } = team
    request = ann.ask(cy, 600)
    team.accept(cy.hand_in("2027-02", 30, 800))
    expect cy.give(request, 1) fails e and e.message.contains("You have 0 lines to spare.")

    // A second return, of the lower figures, mustn't forget the first.
    for _ in 0..2 {
      team.send_back(cy.report("2027-02"))
      expect cy.withdraw(cy.report("2027-02")) fails e
        and e.message.contains("This report was returned")
      _ = cy.correct("2027-02", 0, 0)
      expect cy.give(request, 1) fails e and e.message.contains("You have 0 lines to spare.")
    }

    team.accept(cy.report("2027-02"))
    cy.give(request, 600)
  })
}

// This is where the proof about used lines stops, as README.md says.
test "withdrawing an older report that was never accepted or returned frees its lines" {
  play(() => {
    team = at_work()
    team.cy.catch_up()
    request = team.ann.ask(team.cy, 600)
    team.cy.withdraw(team.cy.hand_in("2027-01", 30, 800))
    team.cy.give(request, 600)
    _ = team.cy.hand_in("2027-01", 30, 800)
    expect team.allowances() == [3_600, 2_000, 400]
  })
}

// So does this.
test "accepting a report frees reserved lines, and the gift and a later reversal are both on record" {
  play(() => {
    team = at_work()
    Team { chief, ann, cy, .. } = team
    team.accept(cy.hand_in("2027-02", 80, 80))
    cy.give(ann.ask(cy, 920), 920)
    team.send_back(cy.report("2027-02"), "Those aren't written.")
    team.accept(cy.correct("2027-02", 0, 0))

    room = chief.send(Server.stretches.get(cy.stretch)).stretch.room
    expect room.allowance == 80 and room.reserved() == 320
    expect chief.send(Server.history.list(team.volume)).map(it => it.text) == [
      "Chief editor returned D–E's report for February 2027, which had been accepted with 80 entries in 80 lines.",
      "Cy gave 920 lines from D–E to A–B.",
    ]
  })
}

test "of two requests that are answered at once, only as much is given as can be spared" {
  play(() => {
    team = at_work()
    team.bo.catch_up()
    asked = [team.ann.ask(team.bo, 700), team.cy.ask(team.bo, 600)]
    simulate(only: [], () => {
      replies =
        tasks.map_index(2, i => team.bo.client.post_call(Server.requests.give(asked[i], 600, "")))
      expect replies.count(it => it.status() == 200) == 1
      expect replies.count(it => it.contains("You have 400 lines to spare.")) == 1
    })

    expect team.allowances() is [3_600, 1_400, 1_000] | [3_000, 1_400, 1_600]
  })
}

test "a request that's given and withdrawn at once ends one way or the other" {
  play(() => {
    team = at_work()
    team.bo.catch_up()
    request = team.ann.ask(team.bo, 700)
    simulate(only: [], () => {
      replies = tasks.map_index(2, i => match i {
        0 => team.bo.client.post_call(Server.requests.give(request, 700, ""))
        else => team.ann.client.post_call(Server.requests.withdraw(request))
      })

      expect replies.count(it => it.status() == 200) == 1
      expect team.allowances()[1] == if replies[0].status() == 200 { 1_300 } else { 2_000 }
    })
  })
}

test "lines move once, even if the server crashes or its disk fails" {
  play(() => {
    team = at_work()
    team.bo.catch_up()
    giving = Server.requests.give(team.ann.ask(team.bo, 400), 400, "")
    same_call = team.bo.client.with_header("idempotency-key", "the-gift")
    _ = simulate(() => same_call.post_call(giving))
    same_call.send(giving)
    expect team.allowances() == [3_400, 1_600, 1_000]
  })
}

// ## Through the page

test "an editor asks for lines, and a colleague sees the effect and gives some" with test_tabs {
  play(() => {
    team = under_way()
    tab = team.ann.requests_tab()
    tab.click("Ask for lines")
    expect tab.texts(css(".givers small")) == ["Can give 750", "Can give 680"]
    tab.click("C, Bo")
    tab.type("Lines to ask for", "600")
    tab.type("Why you need them", "“Be” is long.")
    expect tab.texts(css(".trade > *")) == [
      "C goes from 8.5 to 5.5 lines an entry",
      "100 lines over",
      "A–B goes from 8.5 to 11.5 lines an entry",
      "300 lines over",
    ]
    tab.click("Ask")

    bos = team.bo.requests_tab()
    expect bos.is_visible("600 lines from C to A–B") and bos.is_visible("“Be” is long.")
    bos.click("Give lines to A–B")
    expect bos.value("Lines to give") == "600" and bos.is_visible("100 lines over")
    bos.type("Lines to give", "500")
    expect bos.is_visible("An exact fit")
    bos.set_network(each(:ok, :lost_reply(1)))
    bos.click("Give them")
    wait(45s)
    expect bos.count(css("dialog")) == 0
      and tab.is_visible("500 given")
      and tab.is_visible("11.0 lines each")
    expect team.allowances() == [3_500, 1_500, 1_000]
  })
}

test "an editor who answers two requests on two devices is told why one is refused" with test_tabs {
  play(() => {
    team = at_work()
    team.bo.catch_up()
    _ = (team.ann.ask(team.bo, 700), team.cy.ask(team.bo, 600))
    (laptop, phone) = (team.bo.requests_tab(), team.bo.requests_tab("phone"))
    laptop.click("Give lines to A–B")
    phone.click("Give lines to D–E")
    phone.set_network(:late_request(2s))
    phone.click("Give them")
    laptop.click("Give them")
    expect becomes_true(15s, () => phone.has_text(css("dialog"), "You have 300 lines to spare."))
    expect team.allowances() == [3_700, 1_300, 1_000]
  })
}

test "one request is declined and another withdrawn, and each asker sees only their own"
    with test_tabs {
  play(() => {
    Team { ann, bo, cy, .. } = at_work()
    _ = (ann.ask(bo, 700), cy.ask(bo, 600))
    cy.requests_tab().click("Withdraw the request to C")
    tab = bo.requests_tab()
    tab.click("Decline A–B")
    tab.type("A reply, if any", "I have “cut” to come.")
    tab.click("Decline")
    expect tab.texts(css(".request .badge")) == ["Withdrawn", "Declined"]

    anns = ann.on(bo.stretch).requests_tab()
    expect anns.count(css(".request")) == 1 and anns.is_visible("I have “cut” to come.")
  })
}

test "after a reload, the effect that's shown is still that of the amount in the field"
    with test_tabs {
  play(() => {
    Team { ann, bo, .. } = under_way()
    _ = ann.ask(bo, 600)
    tab = bo.requests_tab()
    tab.click("Give lines to A–B")
    tab.type("Lines to give", "500")
    wait(5s)
    tab.reload()
    tab.click("Give lines to A–B")
    expect tab.is_visible("An exact fit") == (tab.value("Lines to give") == "500")
  })
}

test "a gift's effect is shown when its amount is typed with a comma" with test_tabs {
  play(() => {
    team = at_work()
    team.ann.catch_up()
    _ = team.bo.ask(team.ann, 1_500)
    tab = team.ann.requests_tab()
    tab.click("Give lines to C")
    tab.type("Lines to give", "1,200")
    expect tab.is_visible("A–B goes from 10.0 to 6.0 lines an entry")
    tab.click("Give them")
    expect team.allowances() == [1_800, 3_200, 1_000]
  })
}

test "however an amount is typed, its effect is shown just when the form would send it"
    with test_tabs {
  typed = each("1200", "1,200", " 1200 ", "１２００", "+1200", "1.200", "1 200", "0", "many", "")
  play(() => {
    team = at_work()
    team.ann.catch_up()
    effect = "A–B goes from 10.0 to 6.0 lines an entry"
    asking = team.bo.requests_tab()
    asking.click("Ask for lines")
    asking.click("A–B, Ann")
    asking.type("Lines to ask for", typed)
    is_shown = asking.is_visible(effect)
    expect is_shown or asking.count(css(".trade")) == 0
    asking.click("Ask")
    expect asking.texts(css(".request h3")).join("")
      == if is_shown { "1,200 lines from A–B to C" } else { "" }

    _ = team.cy.ask(team.ann, 1_500)
    giving = team.ann.requests_tab()
    giving.click("Give lines to D–E")
    giving.type("Lines to give", typed)
    expect if is_shown { giving.is_visible(effect) } else { giving.count(css(".trade")) == 0 }
    giving.click("Give them")
    expect team.allowances()[0] == if is_shown { 1_800 } else { 3_000 }
  })
}

test "each side of a request is offered only what it can do" with test_tabs {
  play(() => {
    Team { ann, bo, .. } = at_work()
    _ = (ann.ask(bo, 600), bo.hand_in("2027-02", 10, 700))
    expect ann.requests_tab().texts(css(".request button")) == ["Withdraw"]
    tab = bo.requests_tab()
    expect tab.texts(css(".request button")) == ["Decline", "Give lines"]
    tab.click("Give lines to A–B")
    expect tab.value("Lines to give") == "300"

    _ = bo.hand_in("2027-01", 10, 300)
    tab.reload()
    expect tab.texts(css(".request button")) == ["Decline"]
      and tab.is_visible("You have none to spare.")
  })
}
