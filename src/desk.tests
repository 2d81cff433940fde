import test_tabs { css }
import server/scenarios { becomes_true }
import ./account { signed_in }
import ./main { play }
import ./people { invited }
import ./team { Team, at_work, under_way }

with scenarios

test "a new server's desks say what happens next" with test_tabs {
  play(() => {
    expect signed_in("chief").open_tab("/").texts(css("h2")) == ["To begin"]
    tab = invited("ann").0.open_tab("/")
    expect tab.is_visible("Nothing is waiting for you.") and tab.count(css(".empty")) == 1
  })
}

test "the chief's desk has the waiting reports, oldest first, and those still to come"
    with test_tabs {
  play(() => {
    Team { chief, cy, .. } = under_way()
    _ = cy.hand_in("2026-10", 80, 900)  // That's all of Cy's entries, so no more is due.
    tab = chief.open_tab("/")
    expect tab.texts(css(".report h3")) == ["D–E, October 2026", "C, February 2027"]
    expect tab.texts(css(".effect")) == [
      "Once this is accepted, the stretch is finished.",
      "Accepting this takes the average left from 8.5 to 8.6 lines.",
    ]
    expect tab.texts(css(".missing li")) == ["A–B Ann, for February 2027"]
    expect tab.texts(css("nav .badge")) == ["2"]

    tab.click("Accept D–E, October 2026")
    expect tab.is_visible("1 thing is waiting for you.") and tab.is_visible("300 lines over")
  })
}

test "Accept is stopped once if the figures change under the chief's eyes" with test_tabs {
  play(() => {
    Team { chief, bo, .. } = under_way()
    tab = chief.open_tab("/")
    _ = bo.correct("2027-02", 20, 1_500)
    expect becomes_true(15s, () => tab.is_visible("20 entries in 1,500 lines, or 75.0 each"))
    tab.click("Accept C, February 2027")
    expect tab.has_text(css("body"), "has changed since")
      and bo.report("2027-02").value.status is :waiting
    tab.click("Accept C, February 2027")
    expect bo.report("2027-02").value.status is :accepted
  })
}

test "an editor's desk has their returned reports, their requests and their stretch"
    with test_tabs {
  play(() => {
    team = under_way()
    Team { ann, bo, cy, .. } = team
    team.send_back(bo.report("2027-02"))
    _ = (ann.ask(bo, 100), bo.ask(cy, 20), ann.ask(cy, 3), ann.hand_in("2027-02", 1, 9))
    tab = bo.client.open_tab("/")
    expect tab.texts(css("h2, h3")) == [
      "Returned to you",
      "C, February 2027",
      "Asked of you",
      "100 lines from C to A–B",
      "C",
      "You asked for",
      "20 lines from D–E to C",
    ]
    expect tab.texts(css("nav .badge")) == ["2"] and tab.is_visible("8.5 lines each")
    expect ann.client.send(Server.desk.waiting_count()) == 0
  })
}

test "an answer stays on the asker's desk for two weeks" {
  play(() => {
    Team { ann, bo, .. } = at_work()
    bo.catch_up()
    bo.give(ann.ask(bo, 100), 100)
    expect bo.client.send(Server.desk.waiting_count()) == 0
    [request] = ann.client.send(Server.desk.get()).asked else panic("expected one request")
    expect is_news_to_asker(request, request.reason.at + 335h)
    expect not is_news_to_asker(request, request.reason.at + 337h)
  })
}
