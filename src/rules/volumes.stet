// Who sets the terms of a volume and its stretches, and which of them are fixed once it's open.
import ../../share/terms { VolumeTerms }
import ../rows { Volume }
import ../state { State }
import ./giving { has_enough_lines }
import ./proposals { is_changed_by_agreement }

// This covers plans and open volumes alike.
pub fn only_a_chief_sets_terms(before: State, after: State, is_chief: Bool) -> Bool {
  after.volumes.all_changes(before.volumes, (_, _, _) => is_chief)
    and after.stretches.all_changes(before.stretches, (id, was, became) => {
      is_chief
        or is_changed_by_agreement(before, after, id)
        or (was is some(a)
          and became is some(b)
          and (a.volume_id, a.span, a.editor_id, a.entries, a.allotted)
            == (b.volume_id, b.span, b.editor_id, b.entries, b.allotted))
    })
}

// An open volume's heading is its title and its first month. Its total and all else are fixed.
pub fn only_headings_are_corrected(before: State, after: State) -> Bool {
  after.volumes.all_changes(before.volumes, (id, was, new_row) => {
    if not before.is_open(id) { return true }
    (some(a), some(b)) = (was, new_row) else return false
    VolumeTerms { title, first_month, .. } = b.terms
    b == Volume { ..a, terms: VolumeTerms { ..a.terms, title, first_month } }
  })
}

pub fn allotments_are_fixed(before: State, after: State) -> Bool {
  after.stretches.all_changes(before.stretches, (id, old_row, new_row) => {
    was = old_row else return true
    if not before.is_open(was.volume_id) { return true }
    became = new_row else return false
    (became.volume_id == was.volume_id
        and became.allotted == was.allotted
        and became.origin == was.origin)
      and (became.passed == was.passed or is_changed_by_agreement(before, after, id))
  })
}

pub fn volumes_open_with_room(before: State, after: State) -> Bool {
  after.volumes.all_changes(before.volumes, (id, _, became) => {
    volume = became else return true
    if before.is_open(id) or not volume.is_open { return true }
    stretches = after.stretches.all_with_key(it => it.volume, id).values()
    volume.shared_out == volume.terms.total
      and stretches.all(it => it.allotted >= it.entries * volume.terms.minimum)
  })
}

pub fn added_entries_have_room(before: State, after: State) -> Bool {
  after.stretches.all_changes(before.stretches, (_, old_row, new_row) => {
    (some(was), some(became)) = (old_row, new_row) else return true
    volume = before.volumes.get(was.volume_id) else return true
    not (volume.is_open and became.entries > was.entries) or has_enough_lines(became, volume)
  })
}
