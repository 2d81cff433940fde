import server/scenarios
import ./main { play }
import ./team { Team, open_volume, planning, stretch_terms, volume_terms }
import ./volumes

with scenarios

test "only a chief sees or changes a plan" {
  play(() => {
    Team { chief, volume, ann, .. } = planning()
    expect chief.send(Server.volumes.list()).map(it => it.terms.title) == ["Volume I"]
    expect ann.client.send(Server.volumes.list()).is_empty()
    expect ann.client.send(Server.plans.get(volume)) fails e and e.kind is :forbidden
    expect ann.client.send(Server.plans.add(volume_terms())) fails e and e.kind is :forbidden
  })
}

test "a stretch can't overlap another, run backward, or go to someone who has left" {
  play(() => {
    Team { chief, volume, ann, cy, .. } = planning()
    chief.send(Server.people.set_disabled(cy.id, true))
    for (terms, message) in [
      (stretch_terms("Ch", "Cz", ann.id), "Ch–Cz overlaps C."),
      (stretch_terms("M", "K", ann.id), "“K” comes before “M”."),
      (stretch_terms("F", "G", cy.id), "Choose an editor who is still on the team."),
      (stretch_terms("F", "G", "nobody"), "Choose an editor who is still on the team."),
    ] {
      expect chief.send(Server.plans.add_stretch(volume, terms)) fails e and e.message == message
    }
  })
}

test "a volume opens only when its lines are all shared out, and cover each minimum" {
  play(() => {
    team = planning()
    larger = VolumeTerms { ..volume_terms(), total: 6_001 }
    _ = team.chief.send(Server.plans.change(team.volume, Edit.of(volume_terms(), larger)))
    expect open_volume(team) fails e
      and e.message == "The allowances add up to 6,000 lines, but the volume has 6,001."

    roomier = VolumeTerms { ..volume_terms(), minimum: 9 }
    _ = team.chief.send(Server.plans.change(team.volume, Edit.of(larger, roomier)))
    expect open_volume(team) fails e
      and e.message == "C has too few lines to reserve 9 for each entry."

    exact = VolumeTerms { ..volume_terms(), minimum: 8 }
    _ = team.chief.send(Server.plans.change(team.volume, Edit.of(roomier, exact)))
    open_volume(team)
    expect team.ann.client.send(Server.volumes.list()).size == 1
  })
}

test "a plan isn't opened if it has changed since the chief saw it" {
  play(() => {
    Team { chief, volume, ann, bo, .. } = planning()
    seen = chief.send(Server.plans.get(volume))
    was = seen.stretches[0].terms
    _ = chief.send(Server.plans.change_stretch(ann.stretch, Edit.of(was, StretchTerms {
      ..was,
      editor_id: bo.id,
    })))

    expect chief.send(Server.plans.open(Seen.of(seen))) fails e and e.code == "changed_elsewhere"
  })
}

test "not even a chief changes the plan of an open volume" {
  play(() => {
    team = planning()
    Team { chief, volume, ann, .. } = team
    first = copy chief.send(Server.plans.get(volume)).stretches[0]
    open_volume(team)

    larger = Edit.of(volume_terms(), VolumeTerms { ..volume_terms(), total: 7_000 })
    shorter = Edit.of(first.terms, StretchTerms { ..first.terms, lines: 2_000 })
    for reply in [
      chief.post_call(Server.plans.change(volume, larger)),
      chief.post_call(Server.plans.delete(volume)),
      chief.post_call(Server.plans.add_stretch(volume, stretch_terms("F", "G", ann.id))),
      chief.post_call(Server.plans.change_stretch(first.id, shorter)),
      chief.post_call(Server.plans.remove_stretch(Seen.of(first))),
    ] {
      expect reply.contains("This volume has been opened, so its plan is fixed.")
    }
  })
}

test "an invitation isn't withdrawn from someone who has a stretch" {
  play(() => {
    Team { chief, volume, .. } = planning()
    chief.send(Server.people.invite("Di", "di@example.com", :editor))
    di = people.id_of(chief, "Di")
    _ = chief.send(Server.plans.add_stretch(volume, stretch_terms("F", "G", di)))
    expect chief.send(Server.people.withdraw(di)) fails e and e.message.contains("have a stretch")
  })
}
