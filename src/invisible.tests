// New names and letters can't have invisible characters.
import calls { Edit }
import test_tabs
import server/scenarios { checkpoint, wait }
import ./main { play }
import ./names { rename }
import ./people
import ./plans
import ./team { Team, december_accepted, december_due, stretch_terms, usual_split, volume_terms }
import ./account

with scenarios

const in_letters = "There's an invisible character in these letters. Type them again."
const in_name = "There's an invisible character in this name. Type it again."

// A zero-width space, a soft hyphen, a joiner, an override, a variation selector, a Hangul filler,
// a tag and three control characters. None of them is ignored at either end.
const hidden: List<Text> = [
  "\u{200b}", "\u{ad}", "\u{200d}", "\u{202e}", "\u{fe0f}", "\u{3164}", "\u{e0041}", "\u{0}",
  "\u{7f}", "\u{9f}",
]

test "a plan's stretch isn't given letters with an invisible character" {
  play(() => {
    Team { chief, cy, .. } = december_due()
    plan = chief.send(Server.plans.add(volume_terms()))
    terms = stretch_terms("A", "C", cy.id)
    stretch = chief.send(Server.plans.add_stretch(plan, terms))
    for it in hidden {
      for (first, last) in [("{it}B", "{it}B"), ("{it}B", "B"), ("D", "E{it}"), ("D{it}a", "E")] {
        other = stretch_terms(first, last, cy.id)
        expect chief.send(Server.plans.add_stretch(plan, other)) fails e and e.message == in_letters
        expect chief.send(Server.plans.change_stretch(stretch, Edit.of(terms, other))) fails e
          and e.message == in_letters
      }
    }

    _ = chief.send(Server.plans.add_stretch(plan, stretch_terms("\u{feff}D\t", " É\u{a0}", cy.id)))
  })
}

test "neither part of a split is given letters with an invisible character" {
  play(() => {
    team = december_accepted()
    for it in hidden {
      for split in [
        usual_split(passed: "C{it}"),
        usual_split(passed: "C–C{it}"),
        usual_split(kept: "A{it}–B"),
        usual_split(kept: "A–{it}B"),
      ] {
        expect team.propose(team.dee, split) fails e and e.message == in_letters
      }
    }

    team.cy.agree(team.propose(team.dee, usual_split(passed: "\u{feff}C\n")))
  })
}

test "an invisible character is named after a plan's editor, and before what else is wrong" {
  play(() => {
    team = december_due()
    Team { chief, cy, bo, dee, .. } = team
    plan = chief.send(Server.plans.add(volume_terms()))
    _ = chief.send(Server.plans.add_stretch(plan, stretch_terms("A", "C", cy.id)))
    chief.send(Server.people.set_disabled(dee.id, true))
    for (terms, message) in [
      (stretch_terms("Cz", "Ca\u{200b}", dee.id), "Choose an editor who is still on the team."),
      (stretch_terms("Cz", "Ca\u{200b}", bo.id), in_letters),
      (stretch_terms("Cz", "Ca", bo.id), "“Ca” comes before “Cz”."),
    ] {
      expect chief.send(Server.plans.add_stretch(plan, terms)) fails e and e.message == message
    }

    for (split, message) in [
      (usual_split(kept: "A–D", passed: "C–B"), "A–D isn't within A–C."),
      (usual_split(kept: "A", passed: "C–B"), "“B” comes before “C”."),
      (usual_split(kept: "A–D", passed: "C–B\u{200b}"), in_letters),
    ] {
      expect team.propose(bo, split) fails e and e.message == message
    }
  })
}

test "nobody takes a name with an invisible character, or is invited under one" {
  play(() => {
    Team { chief, bo, .. } = december_due()
    since = checkpoint()

    // A tab or a byte order mark is only ignored at either end.
    for name in hidden.flat_map(it => ["Cy{it}", "{it}Bo", "Bo{it}"]) + ["B\to", "B\u{feff}o"] {
      expect rename(bo.client, name) fails e and e.message == in_name
      expect chief.send(Server.people.invite(name, "new@example.com", :editor)) fails e
        and e.message == in_name
    }

    wait(20s)
    expect since.outgoing_calls("MAIL").is_empty()
    expect chief.send(Server.people.list()).map(it => it.name).sorted()
      == ["Ann", "Bo", "Chief editor", "Cy", "Dee"]
  })
}

test "a name can have accents, be in any script, and have what's ignored at either end" {
  play(() => {
    bo = december_due().bo
    for name in ["Zoë", "Zoe\u{308}", "李明", " Bob ", "\u{feff}Bo\u{a0}van Dijk\r\n"] {
      rename(bo.client, name)
      expect bo.client.send(Server.account.my_name()) == name
    }
  })
}

test "each form says that there's an invisible character" with test_tabs {
  play(() => {
    Team { chief, cy, .. } = december_accepted()
    tab = chief.open_tab("/account")
    tab.type("Your name, as colleagues see it", "Cy\u{200b}")
    tab.click("Change name")
    expect tab.is_visible(in_name)

    tab.visit("/people")
    tab.type("Their name", "Bo\u{202e}")
    tab.type("Their email", "new@example.com")
    tab.click("Invite")
    expect tab.is_visible(in_name)

    tab.visit("/plans/{chief.send(Server.plans.add(volume_terms()))}")
    tab.click("Add a stretch")
    for (field, text) in [
      ("From", "\u{200b}B"),
      ("Through", "B"),
      ("Editor", "Bo (bo@example.com)"),
      ("Number of entries", "10"),
      ("Allowance in lines", "100"),
    ] {
      tab.type(field, text)
    }

    tab.click("Add")
    expect tab.is_visible(in_letters)

    tab.click("Cancel")
    tab.visit("/stretches/{cy.stretch}")
    tab.click("Propose passing it on")
    tab.click("A part")
    for (field, text) in [
      ("New editor", "Bo (bo@example.com)"),
      ("Staying, from", "A"),
      ("Staying, through", "B"),
      ("Going, from", "C\u{200b}"),
      ("Going, through", "C"),
      ("Entries that go", "60"),
    ] {
      tab.type(field, text)
    }

    tab.click("Propose")
    expect tab.is_visible(in_letters)
  })
}
