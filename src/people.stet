// What chief editors do to other people's accounts. They can demote or disable each other, but
// nobody can change their own account, so a chief is always left.
//
// Nothing here sets a password or an address, since whoever can do that can sign in as anyone, and
// read what's private to them. People choose their own passwords, by a link that's mailed to them.
import calls
import server/backend { After, Staff, Tx }
import server/members
import server/password_reset
import ./account
import ./account { UserName }
import ./account_mail
import ./roles
import ./roles { Role }
import ./state { database, State }

// If the role went to whoever joined first, a stranger could take over a new server. If no chief
// can sign in, a new ADMIN_EMAIL adds another, who can then disable the old ones.
pub fn add_first_chief() {
  members.add_admin_from_env_with(
    "ADMIN_EMAIL",
    "ADMIN_PASSWORD",
    database,
    Role.chief.rank(),
    (draft, chief) => {
      name = name_for_chief(draft.state, draft.tx, chief.id)
      account.set_name(edit draft.state, draft.tx, chief.id, name) catch _ {
        panic("that name is free, and has no invisible character")
      }
    },
  )
}

// This numbers a name that's taken, since refusing it would keep the new chief out.
fn name_for_chief(db: State, tx: Tx, id: Str) -> UserName {
  var name: UserName = "Chief editor", number = 1
  while db.has_namesake(tx.members, id, name) {
    number += 1
    name = "Chief editor {number}"
  }

  name
}

pub data Person {
  key id: Text,
  name: Text,
  email: Text,
  role: Role,
  is_invited: Bool,
  is_disabled: Bool,
  may_change: Bool,
}

export query list(staff: Staff) -> List<Person> {
  database.members().list().items.map(member => Person {
    id: member.id,
    name: account.name_of(database.state(), member.id),
    email: member.name,
    role: roles.with_rank(member.role),
    is_invited: member.invited,
    is_disabled: member.disabled,
    may_change: member.id != staff.id,
  })
}

// Someone who has been invited can be given a stretch before they first sign in.
pub fn can_edit(tx: Tx, id: Str) -> Bool { tx.members.get(id)?.disabled == false }

pub fn check_can_edit(tx: Tx, id: Str) {
  if not can_edit(tx, id) {
    fail calls.invalid("Choose an editor who is still on the team.")
  }
}

// Adds a member, and mails them a link. Until they've used it, inviting them again sends a new one.
// Checking the mail settings needs a port, which a transaction can't use. So this returns `After`,
// and Invitation's `save` is the transaction.
export mutation invite(_: Staff, name: UserName, email: Text, role: Role) -> After<Invitation, ()> {
  account_mail.check_can_send()
  After(Invitation { name, email, role })
}

data Invitation { name: UserName, email: Text, role: Role }

Invitation is backend.Change {
  fn save(self, staff: Staff, edit db: State, edit tx: Tx) {
    member = password_reset.invite(edit tx, @email, members.as_staff(staff), database)
    members.set_role(edit tx, member.id, @role.rank(), members.as_staff(staff), database)
    account.set_name(edit db, tx, member.id, @name)
  }
}

// Removes someone who hasn't accepted, which ends their link and frees their address and name. The
// name stays saved, since a volume's history may say that a stretch was once theirs.
export mutation withdraw(staff: Staff, edit db: State, edit tx: Tx, id: Text) {
  if db.stretches.count_by(it => it.editor, id) > 0 {
    fail calls.invalid(
      "They still have a stretch. Disable their account, and give it to someone else."
    )
  }

  members.withdraw_invitation(edit tx, id, members.as_staff(staff), database)
}

export mutation set_role(staff: Staff, edit _db: State, edit tx: Tx, id: Text, role: Role) {
  members.set_role(edit tx, id, role.rank(), members.as_staff(staff), database)
}

// For someone who has left. They're signed out and can't sign in, and their rows stay.
export mutation set_disabled(
  staff: Staff,
  edit _db: State,
  edit tx: Tx,
  id: Text,
  is_disabled: Bool,
) {
  if is_disabled {
    members.disable(edit tx, id, members.as_staff(staff), database)
  } else {
    members.enable(edit tx, id, members.as_staff(staff), database)
  }
}
