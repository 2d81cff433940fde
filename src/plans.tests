import test_tabs { BrowserTab, css }
import server/scenarios
import ./account { signed_in }
import ./main { play }
import ./team { Team, december_plan, open_volume, planning, stretch_terms, volume_terms }
import ./volumes

with scenarios

test "only a chief sees or changes a plan" {
  play(() => {
    Team { chief, volume, ann, .. } = planning()
    expect chief.send(Server.volumes.list()).map(it => it.terms.title) == ["Volume I"]
    expect ann.client.send(Server.volumes.list()).is_empty()
    expect ann.client.send(Server.plans.get(volume)) fails e and e.kind is :forbidden
    expect ann.client.send(Server.plans.add(volume_terms())) fails e and e.kind is :forbidden
  })
}

test "a stretch can't overlap another, run backward, or go to someone who has left" {
  play(() => {
    Team { chief, volume, ann, cy, .. } = planning()
    chief.send(Server.people.set_disabled(cy.id, true))
    for (terms, message) in [
      (stretch_terms("Ch", "Cz", ann.id), "Ch–Cz overlaps C."),
      (stretch_terms("M", "K", ann.id), "“K” comes before “M”."),
      (stretch_terms("F", "G", cy.id), "Choose an editor who is still on the team."),
      (stretch_terms("F", "G", "nobody"), "Choose an editor who is still on the team."),
    ] {
      expect chief.send(Server.plans.add_stretch(volume, terms)) fails e and e.message == message
    }
  })
}

test "a volume opens only when its lines are all shared out, and cover each minimum" {
  play(() => {
    team = planning()
    larger = VolumeTerms { ..volume_terms(), total: 6_001 }
    _ = team.chief.send(Server.plans.change(team.volume, Edit.of(volume_terms(), larger)))
    expect open_volume(team.chief, team.volume) fails e
      and e.message == "The allowances add up to 6,000 lines, but the volume has 6,001."

    roomier = VolumeTerms { ..volume_terms(), minimum: 9 }
    _ = team.chief.send(Server.plans.change(team.volume, Edit.of(larger, roomier)))
    expect open_volume(team.chief, team.volume) fails e
      and e.message == "C has too few lines to reserve 9 for each entry."

    exact = VolumeTerms { ..volume_terms(), minimum: 8 }
    _ = team.chief.send(Server.plans.change(team.volume, Edit.of(roomier, exact)))
    open_volume(team.chief, team.volume)
    expect team.ann.client.send(Server.volumes.list()).size == 1
  })
}

test "a plan isn't opened if it has changed since the chief saw it" {
  play(() => {
    Team { chief, volume, ann, bo, .. } = planning()
    seen = chief.send(Server.plans.get(volume))
    was = seen.stretches[0].terms
    _ = chief.send(Server.plans.change_stretch(ann.stretch, Edit.of(was, StretchTerms {
      ..was,
      editor_id: bo.id,
    })))

    expect chief.send(Server.plans.open(Seen.of(seen))) fails e and e.code == "changed_elsewhere"
  })
}

test "not even a chief changes the plan of an open volume" {
  play(() => {
    team = planning()
    Team { chief, volume, ann, .. } = team
    first = copy chief.send(Server.plans.get(volume)).stretches[0]
    open_volume(team.chief, team.volume)

    larger = Edit.of(volume_terms(), VolumeTerms { ..volume_terms(), total: 7_000 })
    shorter = Edit.of(first.terms, StretchTerms { ..first.terms, lines: 2_000 })
    for reply in [
      chief.post_call(Server.plans.change(volume, larger)),
      chief.post_call(Server.plans.delete(volume)),
      chief.post_call(Server.plans.add_stretch(volume, stretch_terms("F", "G", ann.id))),
      chief.post_call(Server.plans.change_stretch(first.id, shorter)),
      chief.post_call(Server.plans.remove_stretch(Seen.of(first))),
    ] {
      expect reply.contains("This volume has been opened, so its plan is fixed.")
    }
  })
}

test "an invitation isn't withdrawn from someone who has a stretch" {
  play(() => {
    Team { chief, volume, .. } = planning()
    chief.send(Server.people.invite("Di", "di@example.com", :editor))
    di = people.id_of(chief, "Di")
    _ = chief.send(Server.plans.add_stretch(volume, stretch_terms("F", "G", di)))
    expect chief.send(Server.people.withdraw(di)) fails e and e.message.contains("have a stretch")
  })
}

// ## Through the page

test "a chief plans a volume, corrects it, and opens it" with test_tabs {
  play(() => {
    ((ann, _), tab) = (people.invited("Ann"), signed_in("chief").open_tab("/"))
    start_plan(tab)
    add_by_form(tab, "F", "Gl", entries: 100, lines: 1_250)
    add_by_form(tab, "Gm", "H", entries: 30, lines: 1_000)
    expect tab.texts(css(".stats dd")) == [
      "2,000",
      "20.0 pages",
      "130",
      "3 lines reserved for each",
      "250",
      "2.5 pages",
      "January 2027",
      "the first month to report",
    ]
    expect tab.is_visible("Lines too many") and tab.is_disabled("Open the volume")

    tab.click("Edit Gm–H")
    expect tab.is_visible("The other stretches leave 750 lines.")
    tab.type("Allowance in lines", "750")
    tab.click("Save")
    expect tab.texts(css("td")).filter(it => it != "")
      == ["F–Gl", "Ann", "100", "1,250", "12.5", "Gm–H", "Ann", "30", "750", "25.0"]

    tab.click("Open the volume")
    tab.click("Open it")
    expect tab.address() == "/volumes/{ann.send(Server.volumes.list())[0].id}"
  })
}

test "a chief is told of an overlap, and can take a plan apart again" with test_tabs {
  play(() => {
    (_, tab) = (people.invited("Ann"), signed_in("chief").open_tab("/"))
    start_plan(tab)
    add_by_form(tab, "F", "G", entries: 100, lines: 1_000)
    add_by_form(tab, "Gm", "H", entries: 100, lines: 1_000)
    expect tab.is_visible("Gm–H overlaps F–G.") and tab.value("From") == "Gm"
    tab.click("Cancel")

    tab.click("Edit the terms")
    tab.type("Title", "Supplement")
    tab.click("Save")
    expect tab.texts(css("h1")) == ["Supplement"]

    tab.click("Remove F–G")
    tab.click("Remove")
    tab.click("Delete the plan")
    expect signed_in("chief").send(Server.volumes.list()).is_empty()
  })
}

test "a disabled editor's stretch can't be edited, but its plan opens and it can be handed over"
    with test_tabs {
  play(() => {
    team = december_plan()
    Team { chief, volume, cy, .. } = team
    chief.send(Server.people.set_disabled(cy.id, true))
    tab = chief.open_tab("/plans/{volume}")
    tab.click("Add a stretch")
    expect lists(tab, "bo") and not lists(tab, "cy")
    tab.click("Cancel")

    tab.click("Edit A–C")
    expect lists(tab, "cy")
    tab.type("Number of entries", "210")
    tab.click("Save")
    expect tab.is_visible("Choose an editor who is still on the team.")
    tab.click("Cancel")
    tab.click("Open the volume")
    tab.click("Open it")

    tab.visit("/stretches/{cy.stretch}")
    tab.click("Change the editor")
    expect not lists(tab, "cy")
    tab.type("New editor", "Dee (dee@example.com)")
    tab.click("Hand it over")
    expect team.stretches() == ["A–C Dee 200 2000", "D Bo 100 1000"]
  })
}

fn lists(tab: BrowserTab, user: Str) -> Bool {
  tab.texts(css("dialog option")).any(it => it.ends_with("({user}@example.com)"))
}

test "a year that's typed short isn't taken for the first century" with test_tabs {
  play(() => {
    tab = signed_in("chief").open_tab("/")
    start_plan(tab)
    tab.click("Edit the terms")
    tab.type("First month of work", "0027-01")
    tab.click("Save")
    expect tab.is_visible("Enter the year in full, from 1900 on.")

    early = VolumeTerms { ..volume_terms(), first_month: team.month("1899-12") }
    expect signed_in("chief").send(Server.plans.add(early)) fails e and e.kind is :invalid
  })
}

fn start_plan(tab: BrowserTab) {
  tab.click("Volumes")
  tab.click("Plan a volume")
  tab.type("Title", "Volume II")
  tab.type("Printed lines in all", "2000")
  tab.type("Lines on a page", "100")
  tab.type("Minimum lines for an entry", "3")
  tab.type("First month of work", "2027-01")
  tab.click("Start the plan")
}

fn add_by_form(tab: BrowserTab, first: Str, last: Str, entries: Int, lines: Int) {
  tab.click("Add a stretch")
  tab.type("From", first)
  tab.type("Through", last)
  tab.type("Editor", "Ann (ann@example.com)")
  tab.type("Number of entries", "{entries}")
  tab.type("Allowance in lines", "{lines}")
  tab.click("Add")
}
