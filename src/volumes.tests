import test_tabs { css }
import server/scenarios { becomes_true }
import ./main { play }
import ./team { at_work, under_way }

with scenarios

test "a volume shows each stretch's figures, and their totals" with test_tabs {
  play(() => {
    tab = under_way().cy.client.open_tab("/")
    unpaced = "80 entries have no pace yet and are taken to fill 1,000 lines."
    tab.click("Volumes")
    expect tab.texts(css(".cover p"))
      == ["6,000 lines", "150 of 630 entries", "400 lines over at this pace", unpaced]
    tab.click("Volume I")
    expect tab.is_visible("6,000 lines, or 50.0 pages")
    expect tab.texts(css(".stats > :first-child .caveat")) == [unpaced]
    expect tab.texts(css(".stats dd:not(.caveat)")).chunks(2).map(it => it.join(" | ")) == [
      "400 lines over | 3.3 pages",
      "150 | of 630",
      "1,600 | of 6,000",
      "9.1 | lines each, for 480 entries",
    ]
    expect tab.texts(css("td")).chunks(8).map(it => it.join(" | ")) == [
      "A–B | Ann | 100 of 300 | 1,300 of 3,000 | 13.0 | 8.5 | 900 Report due | 900 lines over",
      "C | Bo | 50 of 250 | 300 of 2,000 | 6.0 | 8.5 | 750 | 500 lines under",
      "D–E | Cy | 0 of 80 | 0 of 1,000 | – | 12.5 | 680 Report due | No pace yet",
    ]
  })
}

test "the drawing and the history follow a gift while the volume is open on screen" with test_tabs {
  play(() => {
    team = under_way()
    tab = team.cy.client.open_tab("/volumes/{team.volume}")
    expect tab.is_visible("No lines have moved yet.")
    team.bo.give(team.ann.ask(team.bo, 250), 250)
    expect becomes_true(15s, () => tab.is_visible("Bo gave 250 lines from C to A–B."))
    expect tab.count(css(".history li")) == 1
    expect tab.texts(css(".stats dd"))[0] == "400 lines over"

    // Ann has used 1,300 of 3,250 lines and is heading for 3,900, and Bo for 1,500 of 1,750.
    expect tab.attribute(css(".edge a:nth-child(1)"), "style") == "flex-grow: 3250;"
    expect tab.attribute(css(".edge a:nth-child(1) .fill-used"), "style") == "height: 40%;"
    expect tab.attribute(css(".edge a:nth-child(1) .fill-over"), "style") == "height: 20%;"
    expect tab.attribute(css(".edge a:nth-child(2) .fill-coming"), "style") == "height: 85.7%;"
    expect tab.attribute(css(".edge a:nth-child(2) .fill-over"), "style") == "height: 0%;"
  })
}

test "a volume that hasn't begun isn't said to fit" with test_tabs {
  play(() => {
    tab = at_work().chief.open_tab("/volumes")
    expect tab.texts(css(".cover p")) == ["6,000 lines", "0 of 630 entries"]
    tab.click("Volume I")
    expect tab.texts(css(".stats dd"))[0] == "No pace yet"
  })
}
