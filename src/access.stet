// Who may see and do what. Queries and mutations get their rows from these functions, and don't
// test the user themselves. What only a chief may do takes `Staff` in place of `User`.
import server/backend { User }
import ./roles
import ./state { State, Volume }

pub fn is_chief(user: User) -> Bool { roles.is_chief(user.role) }

// The volumes that the user may see, with their ids, newest first.
pub fn volumes(db: State, user: User) -> List<(Text, Volume)> {
  db.volumes.all().reversed().to_list().filter(_ => is_chief(user))
}
