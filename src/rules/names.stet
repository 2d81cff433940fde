// Who may be called what.
import server/members { Members }
import ../../share/visible { has_invisible }
import ../state { State }

pub fn only_a_chief_names_others(
  before: State,
  after: State,
  user_id: Str,
  is_chief: Bool,
) -> Bool {
  is_chief or after.names.all_changes(before.names, (id, _, _) => id == user_id)
}

// The history tells people apart by name. Namesakes who were saved before this rule keep theirs.
pub fn new_names_are_unique(before: State, after: State, team: Members) -> Bool {
  after.names.all_changes(before.names, (id, was, became) => {
    name = became else return true
    became == was or not after.has_namesake(team, id, name)
  })
}

// An invisible character could copy a colleague's name, or turn the history's sentences backward.
pub fn new_names_are_visible(before: State, after: State) -> Bool {
  after.names.all_new_values(before.names, name => name, name => not has_invisible(name))
}
