import calls { Edit, Seen }
import server/access_test { Customer }
import server/request_search
import server/scenarios { TestClient, anonymous }
import server/two_worlds
import ../share/terms { Figures, Heading, StretchTerms, VolumeTerms }
import ./account { signed_in }
import ./main { play }
import ./names { rename }
import ./people { id_of, invited }
import ./plans { Plan, PlannedStretch }
import ./proposals
import ./reports
import ./requests
import ./team { Editor, Team, at_work, open_volume, stretch_terms, usual_split, volume_terms }
import ./stretches
import ./volumes

// This fails if a user can see or change what's another's, or use what's only for a chief. It finds
// each export by itself.
test "each route keeps users apart" with scenarios {
  set_time_limit(5m)
  access_test.run(play, set_up_users, [
    :shared("/_calls/account/join"),
    :shared("/_calls/reset/*"),

    // The whole team sees an open volume's figures. The tests below cover what these hide.
    :shared("/_calls/volumes/get /_calls/volumes/list /_calls/history/*"),
    :shared("/_calls/stretches/get /_calls/reports/list"),
    :shared("/_calls/reports/unreported"),  // These are just the months that the list lacks.
  ])
}

// Each seed takes about 40 seconds, so this tries a fixed few.
test "no request breaks a rule or panics" with scenarios {
  set_time_limit(20m)

  // Joining never saves, since everyone is invited.
  request_search.run(play, u8(each(1..=6)), set_up_every_change, except: [
    "POST /_calls/account/join",
  ])
}

// The first test lets a `:shared` route send anything. Each of these plays a scene twice, changing
// only a secret, and fails if any route then sends an outsider something different.
test "only a chief can tell what an editor's email address is" with scenarios {
  set_time_limit(5m)
  two_worlds.run(play, worlds => {
    (team, plan) = team_with_a_plan()
    Team { chief, bo, .. } = team
    _ = worlds.secretly_either(
      owner: chief,
      outsiders: [copy bo.client, anonymous()],
      () => chief.post_call(Server.people.invite("Di", "di@example.com", :editor)),
      () => chief.post_call(Server.people.invite("Di", "dot@example.com", :editor)),
    )

    pry(bo, team, plan)
  })
}

test "an editor can't tell why a colleague's report was returned" with scenarios {
  set_time_limit(5m)
  was_accepted = each(false, true)
  two_worlds.run(play, worlds => {
    (team, plan) = team_with_a_plan()
    Team { chief, ann, bo, .. } = team
    if was_accepted { team.accept(ann.report("2027-02")) }
    report = ann.report("2027-02")
    _ = worlds.secretly_either(
      owner: chief,
      outsiders: [copy bo.client, anonymous()],
      () => chief.post_call(Server.reports.send_back(report, "Careless.")),
      () => chief.post_call(Server.reports.send_back(report, "Recount it.")),
    )

    expect bo.client.send(Server.reports.withdraw(report)) fails _
    expect bo.client.send(Server.reports.correct(report, report.value.figures, "")) fails _
    pry(bo, team, plan)
  })
}

test "an editor can't tell what two colleagues wrote to each other" with scenarios {
  set_time_limit(5m)
  two_worlds.run(play, worlds => {
    (team, plan) = team_with_a_plan()
    Team { ann, bo, cy, .. } = team
    _ = worlds.secretly_either(
      owner: ann.client,
      outsiders: [copy cy.client, anonymous()],
      () => ann.client.post_call(Server.requests.ask(ann.stretch, bo.stretch, 500, "I'm behind.")),
      () => ann.client.post_call(Server.requests.ask(ann.stretch, bo.stretch, 900, "For “be”.")),
    )

    bo.catch_up()
    request = bo.client.send(Server.requests.list(bo.stretch))[0].id
    bo.give(request, 100)
    ann.hand_back(request, 40)
    expect cy.hand_back(request, 1) fails _
    pry(cy, team, plan)
  })
}

test "an editor can't tell that a colleague's request was declined" with scenarios {
  set_time_limit(5m)
  two_worlds.run(play, worlds => {
    (team, plan) = team_with_a_plan()
    Team { ann, bo, cy, .. } = team
    request = ann.ask(bo, 500)
    _ = worlds.secretly(
      owner: ann.client,
      outsiders: [copy cy.client, anonymous()],
      () => bo.client.post_call(Server.requests.decline(request, "Write less.")),
    )

    for outsider in [copy cy.client, anonymous()] {
      expect outsider.send(Server.requests.hand_back(request, 1)) fails _
    }

    pry(cy, team, plan)
  })
}

test "nobody but its editor can tell that a stretch has a proposal, even its successor"
    with scenarios {
  set_time_limit(5m)
  is_declined = each(false, true)
  two_worlds.run(play, worlds => {
    (team, plan) = team_with_a_plan()
    Team { chief, ann, bo, .. } = team
    split = usual_split(kept: "A", passed: "B")
    _ = worlds.secretly(
      owner: chief,
      outsiders: [copy bo.client, anonymous()],
      () => chief.post_call(Server.proposals.propose(ann.stretch, bo.id, split)),
    )

    if is_declined and ann.client.send(Server.proposals.open_for(ann.stretch)) is some(proposal) {
      ann.client.send(Server.proposals.decline(proposal.id))
    }

    pry(bo, team, plan)
  })
}

test "an editor can't tell what's in a plan" with scenarios {
  set_time_limit(5m)
  two_worlds.run(play, worlds => {
    (team, plan) = team_with_a_plan()
    Team { chief, bo, .. } = team
    terms = stretch_terms("A", "B", bo.id)
    added = worlds.secretly_either(
      owner: chief,
      outsiders: [copy bo.client, anonymous()],
      () => chief.post_call(Server.plans.add_stretch(plan.id, terms)),
      () => chief.post_call(
        Server.plans.add_stretch(plan.id, stretch_terms("X", "Z", bo.id, 5, 70))
      ),
    )

    // Bo guesses right in the first world, and wrong in the second.
    pry(bo, team, Plan { ..plan, stretches: [PlannedStretch { id: added.text_at(""), terms }] })
  })
}

// Ann has a report waiting, and the chief has begun to plan a second volume.
fn team_with_a_plan() -> (Team, Plan) {
  team = at_work()
  _ = team.ann.hand_in("2027-02", 30, 900)
  plan = team.chief.send(Server.plans.get(team.chief.send(Server.plans.add(volume_terms()))))
  (team, plan)
}

// two_worlds can't make up a month, or a record that has to match a saved one. So the editor and a
// visitor send those writes here, at Ann's work and at the plan, and their replies are compared
// too.
fn pry(editor: Editor, team: Team, plan: Plan) {
  (anns, figures) = (team.ann.report("2027-02"), Figures { entries: 8, lines: 80 })
  for outsider in [copy editor.client, anonymous()] {
    expect outsider.send(
      Server.reports.hand_in(team.ann.stretch, anns.value.month, figures, "")
    ) fails _
    expect outsider.send(Server.reports.correct(anns, figures, "")) fails _
    expect outsider.send(Server.reports.withdraw(anns)) fails _
    expect outsider.send(Server.reports.accept(anns)) fails _
    expect outsider.send(Server.reports.send_back(anns, "Why not?")) fails _
    expect outsider.send(Server.proposals.propose(team.ann.stretch, editor.id, none)) fails _
    expect outsider.send(Server.plans.add(plan.terms)) fails _
    expect outsider.send(Server.plans.change(plan.id, Edit.of(plan.terms, plan.terms))) fails _
    expect outsider.send(Server.plans.open(Seen.of(plan))) fails _
    for id in [copy team.volume, copy plan.id] {
      heading = plan.terms.heading()
      expect outsider.send(Server.volumes.correct(id, Edit.of(heading, heading))) fails _
    }

    for stretch in plan.stretches {
      expect outsider.send(
        Server.reports.hand_in(stretch.id, anns.value.month, figures, "")
      ) fails _
      expect outsider.send(Server.plans.remove_stretch(Seen.of(stretch))) fails _
    }
  }

  // These get past the access checks, since the stretch is the editor's own.
  _ = editor.hand_in("2027-02", 1, 9)
  editor.withdraw(editor.correct("2027-02", 8, 80))
}

// Gives someone a volume with two stretches, and has them do all that an editor can in it.
fn busy_editor(name: Str) -> Editor {
  (chief, (client, id)) = (signed_in("chief"), invited(name))
  volume = chief.send(Server.plans.add(volume_terms()))
  [asker, giver] = ["A", "B"].map(letter => {
    terms = stretch_terms(letter, letter, id, 100, 3_000)
    Editor { client, id, stretch: chief.send(Server.plans.add_stretch(volume, terms)) }
  }) else panic("there are two letters")

  open_volume(chief, volume)

  // A note of one word would be taken for an id.
  note = "This is what {name} wrote."
  asker.withdraw(asker.hand_in("2027-01", 1, 10, note))
  _ = asker.hand_in("2027-02", 1, 10, note)
  _ = asker.correct("2027-02", 2, 20, note)
  chief.send(Server.reports.accept(giver.hand_in("2027-01", 99, 2_500, note)))
  chief.send(Server.reports.accept(asker.hand_in("2026-11", 5, 50, note)))
  chief.send(Server.reports.send_back(asker.report("2026-11"), note))
  chief.send(Server.reports.send_back(asker.hand_in("2026-12", 5, 50, note), note))

  giver.catch_up()
  gift = asker.ask(giver, 50, note)
  giver.give(gift, 50)
  asker.hand_back(gift, 20)
  giver.give(asker.ask(giver, 70, note), 70)  // This one can still be handed back.
  client.send(Server.requests.decline(asker.ask(giver, 100, note), note))
  client.send(Server.requests.withdraw(asker.ask(giver, 100, note)))
  _ = giver.ask(asker, 100, note)

  // The proposal that's left open can be agreed to as it stands.
  splitting = Server.proposals.propose(asker.stretch, id, usual_split(kept: "A–Am", passed: "An–A"))
  chief.send(Server.proposals.withdraw(chief.send(splitting)))
  client.send(Server.proposals.decline(chief.send(splitting)))
  asker.agree(chief.send(splitting))
  again = usual_split(kept: "A–Af", passed: "Ag–Am", entries: 5, lines: 50)
  _ = chief.send(Server.proposals.propose(asker.stretch, id, again))
  asker
}

// This is called for each of two users, on one server.
fn set_up_users(name: Str) -> Customer {
  (signed_out, chief) = (invited("old-{name}").0, signed_in("chief"))
  expect signed_out.post("/_calls/sign_out", "").status() == 204
  (leaver, leaver_id) = invited("left-{name}", :chief)
  Customer {
    people: [busy_editor(name).client],
    staff: [copy chief],  // They may see every user's data.
    staff_only: [
      "/_calls/people/*", "/_calls/plans/*", "/_calls/reports/accept", "/_calls/reports/send_back",
      "/_calls/stretches/revise_entries", "/_calls/stretches/hand_over", "/_calls/volumes/correct",
      "/_calls/proposals/propose", "/_calls/proposals/withdraw",
    ],
    refused: [(signed_out, "/_calls/account/my_name")],
    leavers: [(leaver, chief.new_call(Server.people.set_disabled(leaver_id, true)))],
  }
}

// The search varies the requests that it's shown, so this goes on to make every other change.
fn set_up_every_change(name: Str) -> Customer {
  customer = set_up_users(name)
  (editor, chief) = (copy customer.people[0], copy customer.staff[0])

  // This goes there and back, so that the name still matches when it's replayed.
  for new_name in ["Dr {name}", Text(name)] { rename(editor, new_name) }
  plan_a_sequel(chief, id_of(chief, name))
  manage_the_team(chief, name, id_of(chief, name))
  customer
}

// Has the chief make each change to a plan, and leaves one that's ready to open.
fn plan_a_sequel(chief: TestClient, editor_id: Str) {
  draft = VolumeTerms { ..volume_terms(), total: 200 }
  chief.send(Server.plans.delete(chief.send(Server.plans.add(draft))))
  volume = chief.send(Server.plans.add(volume_terms()))
  _ = chief.send(Server.plans.change(volume, Edit.of(volume_terms(), draft)))
  [kept, _, dropped] = ["C", "D", "E"].map(letter => {
    terms = stretch_terms(letter, letter, editor_id)
    PlannedStretch { id: chief.send(Server.plans.add_stretch(volume, terms)), terms }
  }) else panic("there are three letters")

  fuller = Edit.of(kept.terms, StretchTerms { ..kept.terms, entries: 25 })
  _ = chief.send(Server.plans.change_stretch(kept.id, fuller))
  chief.send(Server.plans.remove_stretch(Seen.of(dropped)))
}

// Has the chief make each change to a person, and to an open volume and its stretches. One of those
// is left with someone who is disabled, so that the search can hand it over too.
fn manage_the_team(chief: TestClient, name: Str, successor_id: Str) {
  [gone, unwanted, _] = ["gone", "unwanted", "awaited"].map(kind => {
    chief.send(Server.people.invite("{kind}-{name}", "{kind}-{name}@example.com", :editor))
    id_of(chief, "{kind}-{name}")
  }) else panic("there are three people")

  volume = chief.send(Server.plans.add(VolumeTerms { ..volume_terms(), total: 200 }))
  stretch = chief.send(Server.plans.add_stretch(volume, stretch_terms("F", "F", gone)))
  _ = chief.send(Server.plans.add_stretch(volume, stretch_terms("G", "G", gone)))
  open_volume(chief, volume)

  _ = chief.send(Server.proposals.propose(stretch, successor_id, none))  // The handover ends this.
  chief.send(Server.people.set_role(gone, :chief))
  chief.send(Server.people.set_disabled(gone, true))
  chief.send(Server.people.withdraw(unwanted))
  chief.send(Server.stretches.hand_over(stretch, successor_id))

  // These go there and back, so that what the chief saw still matches when it's replayed.
  chief.send(Server.stretches.revise_entries(stretch, Seen.of(10), 25))
  chief.send(Server.stretches.revise_entries(stretch, Seen.of(25), 10))
  heading = volume_terms().heading()
  retitled = Heading { ..heading, title: "The last volume" }
  _ = chief.send(Server.volumes.correct(volume, Edit.of(heading, retitled)))
  _ = chief.send(Server.volumes.correct(volume, Edit.of(retitled, heading)))
}
