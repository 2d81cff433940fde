import calls { Edit }
import server/scenarios { TestClient, start }
import ./account { signed_in }
import ./main { play }
import ./people { id_of }
import ./team { Pair, pair }

with scenarios

const taken = "Someone on the team already has that name."

pub fn rename(client: TestClient, name: account.UserName) {
  _ = client.send(Server.account.rename(Edit.of(client.send(Server.account.my_name()), name)))
}

test "nobody takes a colleague's name, even once they're disabled" {
  play(() => {
    Pair { chief, cy, bo, .. } = pair()
    rename(cy.client, "CY")
    for is_disabled in [false, true] {
      chief.send(Server.people.set_disabled(cy.id, is_disabled))
      expect rename(bo.client, " cy ") fails e and e.message == taken
      expect chief.send(Server.people.invite("CY", "new@example.com", :editor)) fails e
        and e.message == taken
    }

    expect chief.send(Server.people.list()).map(it => it.name).sorted()
      == ["Bo", "CY", "Chief editor"]
  })
}

test "an invitation holds its name, and can be sent again, until it's withdrawn" {
  play(() => {
    chief = signed_in("chief")
    for _ in 0..2 {
      chief.send(Server.people.invite("Dee", "dee@example.com", :editor))
    }

    another = Server.people.invite("Dee", "dee.two@example.com", :editor)
    expect chief.send(another) fails e and e.message == taken
    chief.send(Server.people.withdraw(id_of(chief, "dee")))
    chief.send(another)
  })
}

test "a chief who is added from the settings isn't given another's name" {
  play(() => {
    start(["ADMIN_EMAIL=second@example.com"])
    start(["ADMIN_EMAIL=third@example.com"])
    expect signed_in("third").send(Server.people.list()).map(it => it.name)
      == ["Chief editor", "Chief editor 2", "Chief editor 3"]
  })
}
