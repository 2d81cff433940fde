// What a split leaves each part with. proposals.stet ties it to the terms that were agreed.
import ../state { State }
import ./giving { has_enough_lines }

// This looks only at the stretches, so it holds whatever a proposal says.
pub fn splits_lose_nothing(before: State, after: State) -> Bool {
  after.stretches.all_changes(before.stretches, (_, old_row, new_row) => {
    (none, some(part)) = (old_row, new_row) else return true
    origin = part.origin else return true
    whole = before.stretches.get(origin.stretch_id) else return false
    kept = after.stretches.get(origin.stretch_id) else return false
    volume = after.volumes.get(whole.volume_id) else return false
    kept.entries + part.entries == whole.entries
      and kept.allowance() + part.allowance() == whole.allowance()
      and (has_enough_lines(kept, volume) and has_enough_lines(part, volume))
      and (whole.span.contains(kept.span) and whole.span.contains(part.span))
  })
}
