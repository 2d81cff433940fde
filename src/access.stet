// Who may see and do what. Queries and mutations get their rows from these functions, and don't
// test the user themselves. What only a chief may do takes `Staff` in place of `User`.
import calls
import server/backend { Staff, User }
import ./roles
import ./rows { Volume }
import ./state { State }

pub fn is_chief(user: User) -> Bool { roles.is_chief(user.role) }

// ## Volumes

fn may_see(user: User, saved: Volume) -> Bool { saved.is_open or is_chief(user) }

// The volumes that the user may see, with their ids, newest first.
pub fn volumes(db: State, user: User) -> List<(Text, Volume)> {
  db.volumes.all().reversed().to_list().filter(((_, saved)) => may_see(user, saved))
}

pub fn plan(db: State, _chief: Staff, id: Str) -> Volume {
  saved = db.volumes.get(id) else fail calls.not_found("That plan has been deleted.")
  if saved.is_open {
    fail calls.forbidden("This volume has been opened, so its plan is fixed.")
  }

  saved
}
