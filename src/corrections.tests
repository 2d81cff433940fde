import test_tabs { BrowserTab, css }
import server/scenarios
import ./main { play }
import ./team { Pair, pair }

with scenarios

test "a chief corrects an open volume's title and first month, on the record" with test_tabs {
  play(() => {
    Pair { chief, volume, cy, .. } = pair(first_month: "2072-01", title: "Volme I")
    tab = cy.client.open_tab("/volumes/{volume}")
    expect not tab.is_visible("Correct the volume")

    office = chief.open_tab("/volumes/{volume}")
    office.click("Correct the volume")
    office.type("Title", "Volume I")
    save_first_month(office, "2026-11")
    _ = cy.hand_in("2026-12", 10, 100)

    office.click("Correct the volume")
    save_first_month(office, "2027-01")
    expect office.is_visible(
      "There's a report for December 2026, so work can't start later than that."
    )
    save_first_month(office, "1899-12")
    expect office.is_visible("Enter the year in full, from 1900 on.")
    save_first_month(office, "2026-12")

    tab.reload()
    expect tab.texts(css("h1")) == ["Volume I"] and tab.is_visible("2,000 lines, or 16.7 pages")
    expect tab.texts(css(".history p")) == [
      "Chief editor corrected the volume's first month from November 2026 to December 2026.",
      "Chief editor corrected the volume's title from “Volme I” to “Volume I”, and its first month from January 2072 to November 2026.",
    ]
  })
}

fn save_first_month(tab: BrowserTab, month: Str) {
  tab.type("First month of work", month)
  tab.click("Save")
}
