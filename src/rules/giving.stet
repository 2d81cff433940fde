// When lines may leave a stretch, by a gift, a split or handing back a gift.
import time
import ../rows { Amendment, Stretch, Volume }
import ../state { State }

// The rules here apply to any stretch that loses lines, whichever mutation made the change.
fn loses_lines(was: Stretch, became: Stretch) -> Bool {
  became.given > was.given or became.allowance() < was.allowance()
}

pub fn only_its_editor_gives(before: State, after: State, user_id: Str) -> Bool {
  after.stretches.all_changes(before.stretches, (_, old_row, new_row) => {
    (some(was), some(became)) = (old_row, new_row) else return true
    not (before.is_open(was.volume_id) and loses_lines(was, became)) or was.editor_id == user_id
  })
}

// Whoever holds a stretch can give its lines, so taking it would otherwise get round its editor.
pub fn taken_stretches_keep_their_lines(
  before: State,
  after: State,
  user_id: Str,
  now: Moment,
) -> Bool {
  after.stretches.all_changes(before.stretches, (id, old_row, new_row) => {
    (some(was), some(became)) = (old_row, new_row) else return true
    not (before.is_open(was.volume_id) and loses_lines(was, became))
      or may_give_after_handovers(after, id, user_id, now)
  })
}

fn may_give_after_handovers(db: State, stretch_id: Str, user_id: Str, now: Moment) -> Bool {
  claim result == every key, it in db.amendments.contents() {
    key.0 != stretch_id or lets_give(it, user_id, now)
  }

  db.amendments.all().under(stretch_id).to_list().all(((_, it)) => lets_give(it, user_id, now))
}

fn lets_give(amendment: Amendment, user_id: Str, now: Moment) -> Bool {
  :editor(loser_id, _) = amendment.change else return true
  loser_id == amendment.chief_id or loser_id == user_id or now - amendment.at >= 720h
}

pub fn givers_keep_enough(before: State, after: State) -> Bool {
  after.stretches.all_changes(before.stretches, (_, old_row, new_row) => {
    (some(was), some(became)) = (old_row, new_row) else return true
    volume = before.volumes.get(was.volume_id) else return true
    not (volume.is_open and loses_lines(was, became)) or has_enough_lines(became, volume)
  })
}

// This doesn't call `Room.spare`, so that a mistake there can't loosen the rules too.
pub fn has_enough_lines(stretch: Stretch, volume: Volume) -> Bool {
  used = stretch.accepted.lines + stretch.pending.lines
  unwritten = stretch.entries - stretch.accepted.entries
  allowance = stretch.allotted + stretch.received - stretch.given - stretch.passed
  allowance >= used + unwritten * volume.terms.minimum
}

// Used lines are only known from reports. A stretch has none due before its first month, or once
// all of its entries are reported.
pub fn givers_have_reported(before: State, after: State, now: Moment) -> Bool {
  after.stretches.all_changes(before.stretches, (id, old_row, new_row) => {
    (some(was), some(became)) = (old_row, new_row) else return true
    volume = before.volumes.get(was.volume_id) else return true
    if not (volume.is_open and loses_lines(was, became)) { return true }
    last_month = time.date(now).year_month().plus_months(-1) else return true
    last_month < was.first_month(volume)
      or was.accepted.entries + was.pending.entries == was.entries
      or before.reports.find(it => it.month, (id, last_month.first_day())) is not none
  })
}
