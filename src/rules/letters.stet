// Which letters a stretch may have.
import ../../share/alphabet { Span }
import ../../share/visible { has_invisible }
import ../state { State }
import ./proposals { is_changed_by_agreement }

// A stretch that's in an open volume after a change was there before it, with the same letters,
// unless that's what was agreed.
pub fn letters_change_only_by_agreement(before: State, after: State) -> Bool {
  after.stretches.all_changes(before.stretches, (id, was, became) => {
    stretch = became else return true
    not after.is_open(stretch.volume_id)
      or (was?.volume_id == stretch.volume_id and was?.span == stretch.span)
      or is_changed_by_agreement(before, after, id)
  })
}

// This tests the letters that a change saves, since an earlier release compared them differently.
pub fn words_have_one_stretch(before: State, after: State) -> Bool {
  after.stretches.all_changes(before.stretches, (id, was, became) => {
    stretch = became else return true
    (was?.volume_id == stretch.volume_id and was?.span == stretch.span)
      or overlaps_no_other(after, stretch.volume_id, id, stretch.span)
  })
}

fn overlaps_no_other(db: State, volume_id: Str, id: Str, span: Span) -> Bool {
  claim result == every other_id, other in db.stretches.contents() {
    other_id == id or other.volume_id != volume_id or not other.span.overlaps(span)
  }

  for (other_id, other) in db.stretches.all_with_key(it => it.volume, volume_id).to_list() {
    if other_id != id and other.span.overlaps(span) { return false }
  }

  true
}

// A stretch may keep letters that were saved before this rule. This tests each end itself, since
// the mutations rely on `Span.has_invisible`.
pub fn new_letters_are_visible(before: State, after: State) -> Bool {
  after.stretches.all_new_values(
    before.stretches,
    stretch => stretch.span,
    span => not has_invisible(span.first) and not has_invisible(span.last),
  )
}
