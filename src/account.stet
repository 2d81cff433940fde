// Signing in, and a user's own account.
import calls { Edit }
import server/backend { Password, Session, Tx, User }
import ../share/visible { has_invisible }
import ./access
import ./state { database, State }

pub type UserName = state.UserName

pub fn name_of(db: State, user_id: Str) -> Text { db.names.get(user_id) else "" }

export query my_name(user: User, db: State) -> UserName {
  db.names.get(user.id) else panic("every account is given a name")
}

export mutation rename(user: User, edit db: State, edit tx: Tx, name: Edit<UserName>) -> UserName {
  chosen = name.over(my_name(user, db))
  set_name(edit db, tx, user.id, chosen)
  chosen
}

// Someone may keep a name that they already share, or that has an invisible character.
pub fn set_name(edit db: State, tx: Tx, user_id: Str, name: UserName) {
  // The rules would all hold if every name were refused, so this claims exactly when one is.
  claim fails
    == (old db.names.row(user_id) != name
      and (has_invisible(name) or old db.has_namesake(tx.members, user_id, name)))

  if db.names.get(user_id) == name { return }
  if has_invisible(name) {
    fail calls.invalid("There's an invisible character in this name. Type it again.", field: "name")
  }

  if db.has_namesake(tx.members, user_id, name) {
    fail calls.invalid("Someone on the team already has that name.", field: "name")
  }

  db.names.put(user_id, name)
}

export query is_chief(user: User) -> Bool { access.is_chief(user) }

// Every editor sees every open volume, so a chief has to invite each of them. The page never calls
// this, and it's only here to tell anyone who does.
export mutation join(
  edit _session: Session,
  name: UserName,
  email: Text,
  password: Password,
  code: Text?,
) by anyone {
  safe to repeat

  _ = (name, email, password, code)  // A call has these names, so they can't begin with _.
  fail calls.forbidden("You need an invitation to join.")
}

export mutation sign_in(edit session: Session, email: Text, password: Password) by anyone {
  safe to repeat

  backend.sign_in(edit session, email, password, database)
}

export mutation change_password(
  edit session: Session,
  user: User,
  old_password: Password,
  new_password: Password,
) {
  backend.change_password(edit session, user, old_password, new_password, database, (_, _) => {})
}
