import calls { Edit }
import tasks
import test_tabs
import server/members
import server/saved_state
import server/scenarios { TestClient, start }
import ./account { signed_in }
import ./main { play }
import ./people { id_of }
import ./state { State, database }
import ./team { Team, halves }

with scenarios

const taken = "Someone on the team already has that name."

pub fn rename(client: TestClient, name: account.UserName) {
  _ = client.send(Server.account.rename(Edit.of(client.send(Server.account.my_name()), name)))
}

test "nobody takes a colleague's name, even once they're disabled" {
  play(() => {
    Team { chief, cy, bo, .. } = halves()
    rename(cy.client, "CY")
    for is_disabled in [false, true] {
      chief.send(Server.people.set_disabled(cy.id, is_disabled))
      expect rename(bo.client, " cy ") fails e and e.message == taken
      expect chief.send(Server.people.invite("CY", "new@example.com", :editor)) fails e
        and e.message == taken
    }

    expect chief.send(Server.people.list()).map(it => it.name).sorted()
      == ["Ann", "Bo", "CY", "Chief editor", "Dee"]
  })
}

test "an invitation holds its name, and can be sent again, until it's withdrawn" {
  play(() => {
    chief = signed_in("chief")
    for _ in 0..2 {
      chief.send(Server.people.invite("Dee", "dee@example.com", :editor))
    }

    another = Server.people.invite("Dee", "dee.two@example.com", :editor)
    expect chief.send(another) fails e and e.message == taken
    chief.send(Server.people.withdraw(id_of(chief, "dee")))
    chief.send(another)
  })
}

test "a chief who is added from the settings isn't given another's name" {
  play(() => {
    start(["ADMIN_EMAIL=second@example.com"])
    start(["ADMIN_EMAIL=third@example.com"])
    expect signed_in("third").send(Server.people.list()).map(it => it.name)
      == ["Chief editor", "Chief editor 2", "Chief editor 3"]
  })
}

test "sending an invitation again can't give it a colleague's name" {
  play(() => {
    chief = halves().chief
    chief.send(Server.people.invite("Eve", "eve@example.com", :editor))
    expect chief.send(Server.people.invite("bo", "eve@example.com", :editor)) fails e
      and e.message == taken
  })
}

test "of two people who choose one name at once, just one gets it" {
  play(() => {
    Team { chief, cy, bo, .. } = halves()
    simulate(only: [], () => {
      replies = tasks.map_index(2, i => match i {
        0 => cy.client.post_call(Server.account.rename(Edit.of("Cy", "Eve")))
        else => bo.client.post_call(Server.account.rename(Edit.of("Bo", "eve")))
      })

      expect replies.count(it => it.status() == 200) == 1
      expect replies.count(it => it.contains(taken)) == 1
    })

    expect chief.send(Server.people.list()).count(it => it.name is "Eve" | "eve") == 1
  })
}

test "namesakes who are already saved keep their names, and can give them up" {
  var db = State {}, tx = saved_state.fake_tx("chief", Moment.epoch())
  first = members.add_account(edit tx, "first", members.no_password(), database)
  second = members.add_account(edit tx, "second", members.no_password(), database)
  for id in [copy first.id, copy second.id] { db.names.put(id, "Cy") }

  account.set_name(edit db, tx, second.id, "Cy")
  account.set_name(edit db, tx, second.id, "Cyrus")
  expect account.set_name(edit db, tx, second.id, "Cy") fails _
}

test "both forms say that a name is taken" with test_tabs {
  play(() => {
    Team { chief, bo, .. } = halves()
    tab = bo.client.open_tab("/account")
    tab.type("Your name, as colleagues see it", " cy ")
    tab.click("Change name")
    expect tab.is_visible(taken)

    office = chief.open_tab("/people")
    office.type("Their name", "CY")
    office.type("Their email", "new@example.com")
    office.click("Invite")
    expect office.is_visible(taken) and office.value("Their email") == "new@example.com"
  })
}
