// Joining, signing in, and a user's own account.
import calls { Edit }
import error
import server/backend { Password, Session, Tx, User }
import ../share/joining { anyone_may_join }
import ../share/visible { has_invisible }
import ./access
import ./account_mail
import ./state { database, State }

pub type UserName = state.UserName

pub fn name_of(db: State, user_id: Str) -> Text { db.names.get(user_id) else "" }

export query my_name(user: User, db: State) -> UserName {
  db.names.get(user.id) else panic("every account is given a name")
}

export mutation rename(user: User, edit db: State, edit tx: Tx, name: Edit<UserName>) -> UserName {
  chosen = name.over(my_name(user, db))
  set_name(edit db, tx, user.id, chosen)
  chosen
}

const name_is_taken = "Someone on the team already has that name."
const invisible_in_name = "There's an invisible character in this name. Type it again."

// Someone may keep a name that they already share, or that has an invisible character.
pub fn set_name(edit db: State, tx: Tx, user_id: Str, name: UserName) {
  // The rules would all hold if every name were refused, so this claims exactly when one is.
  claim fails
    == (old db.names.row(user_id) != name
      and (has_invisible(name) or old db.has_namesake(tx.members, user_id, name)))

  if db.names.get(user_id) == name { return }
  if has_invisible(name) { fail calls.invalid(invisible_in_name, field: "name") }
  if db.has_namesake(tx.members, user_id, name) { fail calls.invalid(name_is_taken, field: "name") }

  db.names.put(user_id, name)
}

export query is_chief(user: User) -> Bool { access.is_chief(user) }

// The page calls this twice: the first call mails a code, and the second brings it. Without that, a
// stranger could take someone's address, and be given their records by staff who go by it. The
// function that's passed last runs in the transaction that adds the user. It can refuse them or
// save rows.
export mutation join(
  edit session: Session,
  name: UserName,
  email: Text,
  password: Password,
  code: Text?,
) by anyone {
  safe to repeat

  if not anyone_may_join { fail calls.forbidden("You need an invitation to join.") }
  account_mail.check_can_send()
  backend.sign_up_with_code(edit session, email, password, code, database, (draft, user) => {
    set_name(edit draft.state, draft.tx, user.id, name) catch _ {
      if has_invisible(name) { fail error.conflict(invisible_in_name) }
      fail error.conflict(name_is_taken)
    }
  })
}

export mutation sign_in(edit session: Session, email: Text, password: Password) by anyone {
  safe to repeat

  backend.sign_in(edit session, email, password, database)
}

export mutation change_password(
  edit session: Session,
  user: User,
  old_password: Password,
  new_password: Password,
) {
  backend.change_password(edit session, user, old_password, new_password, database, (_, _) => {})
}
