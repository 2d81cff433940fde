// How saved rows may change. Each function compares the State before a change with the one after.
import ./state { State }

pub fn only_a_chief_plans(before: State, after: State, is_chief: Bool) -> Bool {
  after.volumes.all_changes(before.volumes, (_, _, _) => is_chief)
    and after.stretches.all_changes(before.stretches, (_, was, now) => {
      is_chief
        or (was is some(a)
          and now is some(b)
          and (a.volume_id, a.span, a.editor_id, a.entries, a.allotted)
            == (b.volume_id, b.span, b.editor_id, b.entries, b.allotted))
    })
}

pub fn open_volumes_are_fixed(before: State, after: State) -> Bool {
  after.volumes.all_old_rows(before.volumes, volume => not volume.is_open)
}

pub fn allotments_are_fixed(before: State, after: State) -> Bool {
  after.stretches.all_changes(before.stretches, (_, was, now) => {
    stretch = was else return true
    not before.is_open(stretch.volume_id)
      or (now?.volume_id == stretch.volume_id and now?.allotted == stretch.allotted)
  })
}
