// How saved rows may change. Each function compares the State before a change with the one after.
import time
import server/saved_state { Tx }
import ../share/alphabet { Span }
import ../share/terms { VolumeTerms }
import ../share/visible { has_invisible }
import ./agreements { is_changed_by_agreement }
import ./rows { Amendment, Report, Request, Stretch, Volume, lines_given }
import ./state { State }

// This covers plans and open volumes alike.
pub fn only_a_chief_sets_terms(before: State, after: State, is_chief: Bool) -> Bool {
  after.volumes.all_changes(before.volumes, (_, _, _) => is_chief)
    and after.stretches.all_changes(before.stretches, (id, was, became) => {
      is_chief
        or is_changed_by_agreement(before, after, id)
        or (was is some(a)
          and became is some(b)
          and (a.volume_id, a.span, a.editor_id, a.entries, a.allotted)
            == (b.volume_id, b.span, b.editor_id, b.entries, b.allotted))
    })
}

// An open volume's heading is its title and its first month. Its total and all else are fixed.
pub fn only_headings_are_corrected(before: State, after: State) -> Bool {
  after.volumes.all_changes(before.volumes, (id, was, new_row) => {
    if not before.is_open(id) { return true }
    (some(a), some(b)) = (was, new_row) else return false
    VolumeTerms { title, first_month, .. } = b.terms
    b == Volume { ..a, terms: VolumeTerms { ..a.terms, title, first_month } }
  })
}

// This could be broken by a new report, or by a new first month.
pub fn reports_follow_the_first_month(before: State, after: State) -> Bool {
  after.reports.all_changes(before.reports, (_, was, became) => {
    (none, some(added)) = (was, became) else return true
    stretch = after.stretches.get(added.stretch_id) else return false
    after.volumes.get(stretch.volume_id) is some(volume)
      and stretch.first_month(volume) <= added.month
  })
    and after.volumes.all_changes(before.volumes, (id, _, became) => {
      volume = became else return true
      if not before.is_open(id) { return true }
      first = after.first_reported(id) else return true
      volume.terms.first_month <= first
    })
}

pub fn allotments_are_fixed(before: State, after: State) -> Bool {
  after.stretches.all_changes(before.stretches, (id, old_row, new_row) => {
    was = old_row else return true
    if not before.is_open(was.volume_id) { return true }
    became = new_row else return false
    (became.volume_id == was.volume_id
        and became.allotted == was.allotted
        and became.origin == was.origin)
      and (became.passed == was.passed or is_changed_by_agreement(before, after, id))
  })
}

// A stretch that's in an open volume after a change was there before it, with the same letters,
// unless that's what was agreed.
pub fn letters_change_only_by_agreement(before: State, after: State) -> Bool {
  after.stretches.all_changes(before.stretches, (id, was, became) => {
    stretch = became else return true
    not after.is_open(stretch.volume_id)
      or (was?.volume_id == stretch.volume_id and was?.span == stretch.span)
      or is_changed_by_agreement(before, after, id)
  })
}

// This tests the letters that a change saves, since an earlier release compared them differently.
pub fn words_have_one_stretch(before: State, after: State) -> Bool {
  after.stretches.all_changes(before.stretches, (id, was, became) => {
    stretch = became else return true
    (was?.volume_id == stretch.volume_id and was?.span == stretch.span)
      or overlaps_no_other(after, stretch.volume_id, id, stretch.span)
  })
}

fn overlaps_no_other(db: State, volume_id: Str, id: Str, span: Span) -> Bool {
  claim result == every other_id, other in db.stretches.contents() {
    other_id == id or other.volume_id != volume_id or not other.span.overlaps(span)
  }

  for (other_id, other) in db.stretches.all_with_key(it => it.volume, volume_id).to_list() {
    if other_id != id and other.span.overlaps(span) { return false }
  }

  true
}

// A stretch may keep letters that were saved before this rule. This tests each end itself, since
// the mutations rely on `Span.has_invisible`.
pub fn new_letters_are_visible(before: State, after: State) -> Bool {
  after.stretches.all_new_values(
    before.stretches,
    stretch => stretch.span,
    span => not has_invisible(span.first) and not has_invisible(span.last),
  )
}

// This looks only at the stretches, so it holds whatever a proposal says.
pub fn splits_lose_nothing(before: State, after: State) -> Bool {
  after.stretches.all_changes(before.stretches, (_, old_row, new_row) => {
    (none, some(part)) = (old_row, new_row) else return true
    origin = part.origin else return true
    whole = before.stretches.get(origin.stretch_id) else return false
    kept = after.stretches.get(origin.stretch_id) else return false
    volume = after.volumes.get(whole.volume_id) else return false
    kept.entries + part.entries == whole.entries
      and kept.allowance() + part.allowance() == whole.allowance()
      and (has_enough_lines(kept, volume) and has_enough_lines(part, volume))
      and (whole.span.contains(kept.span) and whole.span.contains(part.span))
  })
}

pub fn volumes_open_with_room(before: State, after: State) -> Bool {
  after.volumes.all_changes(before.volumes, (id, _, became) => {
    volume = became else return true
    if before.is_open(id) or not volume.is_open { return true }
    stretches = after.stretches.all_with_key(it => it.volume, id).values()
    volume.shared_out == volume.terms.total
      and stretches.all(it => it.allotted >= it.entries * volume.terms.minimum)
  })
}

pub fn added_entries_have_room(before: State, after: State) -> Bool {
  after.stretches.all_changes(before.stretches, (_, old_row, new_row) => {
    (some(was), some(became)) = (old_row, new_row) else return true
    volume = before.volumes.get(was.volume_id) else return true
    not (volume.is_open and became.entries > was.entries) or has_enough_lines(became, volume)
  })
}

// This doesn't call `Room.spare`, so that a mistake there can't loosen the rules too.
fn has_enough_lines(stretch: Stretch, volume: Volume) -> Bool {
  used = stretch.accepted.lines + stretch.pending.lines
  unwritten = stretch.entries - stretch.accepted.entries
  allowance = stretch.allotted + stretch.received - stretch.given - stretch.passed
  allowance >= used + unwritten * volume.terms.minimum
}

pub fn editors_report_and_chiefs_decide(
  before: State,
  after: State,
  user_id: Str,
  is_chief: Bool,
) -> Bool {
  after.reports.all_changes(before.reports, (_, was, became) => match (was, became) {
    (none, some(added)) => added.status is :waiting and before.is_editor(user_id, added.stretch_id)
    (some(removed), none) => may_redo(before, user_id, removed)
    (some(a), some(b)) if b.status is :waiting =>
      a.stretch_id == b.stretch_id and a.month == b.month and may_redo(before, user_id, a)
    (some(a), some(b)) => is_chief and b == Report { ..a, status: b.status, held: b.held }
    (none, none) => true
  })
}

fn may_redo(db: State, user_id: Str, report: Report) -> Bool {
  report.status is not :accepted and db.is_editor(user_id, report.stretch_id)
}

// What a report holds is among its stretch's used lines, so `givers_keep_enough` keeps it there.
pub fn held_lines_stay_used(before: State, after: State, is_chief: Bool) -> Bool {
  after.reports.all_changes(before.reports, (_, was, new_row) => {
    became = new_row else return lines_held(was) == 0
    match became.status {
      :waiting => became.held == lines_held(was)
      :returned => became.held == max(lines_held(was), became.figures.lines)
      :accepted => is_chief and became.held == 0
    }
  })
}

fn lines_held(row: Report?) -> Int {
  report = row else return 0
  if report.status is :accepted { max(report.held, report.figures.lines) } else { report.held }
}

fn loses_lines(was: Stretch, became: Stretch) -> Bool {
  became.given > was.given or became.allowance() < was.allowance()
}

pub fn only_its_editor_gives(before: State, after: State, user_id: Str) -> Bool {
  after.stretches.all_changes(before.stretches, (_, old_row, new_row) => {
    (some(was), some(became)) = (old_row, new_row) else return true
    not (before.is_open(was.volume_id) and loses_lines(was, became)) or was.editor_id == user_id
  })
}

// Whoever holds a stretch can give its lines, so taking it would otherwise get round its editor.
pub fn taken_stretches_keep_their_lines(
  before: State,
  after: State,
  user_id: Str,
  now: Moment,
) -> Bool {
  after.stretches.all_changes(before.stretches, (id, old_row, new_row) => {
    (some(was), some(became)) = (old_row, new_row) else return true
    not (before.is_open(was.volume_id) and loses_lines(was, became))
      or may_give_after_handovers(after, id, user_id, now)
  })
}

fn may_give_after_handovers(db: State, stretch_id: Str, user_id: Str, now: Moment) -> Bool {
  claim result == every key, it in db.amendments.contents() {
    key.0 != stretch_id or lets_give(it, user_id, now)
  }

  db.amendments.all().under(stretch_id).to_list().all(((_, it)) => lets_give(it, user_id, now))
}

fn lets_give(amendment: Amendment, user_id: Str, now: Moment) -> Bool {
  :editor(loser_id, _) = amendment.change else return true
  loser_id == amendment.chief_id or loser_id == user_id or now - amendment.at >= 720h
}

pub fn givers_keep_enough(before: State, after: State) -> Bool {
  after.stretches.all_changes(before.stretches, (_, old_row, new_row) => {
    (some(was), some(became)) = (old_row, new_row) else return true
    volume = before.volumes.get(was.volume_id) else return true
    not (volume.is_open and loses_lines(was, became)) or has_enough_lines(became, volume)
  })
}

// Used lines are only known from reports. A stretch has none due before its first month, or once
// all of its entries are reported.
pub fn givers_have_reported(before: State, after: State, now: Moment) -> Bool {
  after.stretches.all_changes(before.stretches, (id, old_row, new_row) => {
    (some(was), some(became)) = (old_row, new_row) else return true
    volume = before.volumes.get(was.volume_id) else return true
    if not (volume.is_open and loses_lines(was, became)) { return true }
    last_month = time.date(now).year_month().plus_months(-1) else return true
    last_month < was.first_month(volume)
      or was.accepted.entries + was.pending.entries == was.entries
      or before.reports.find(it => it.month, (id, last_month.first_day())) is not none
  })
}

pub fn requests_are_answered_once(before: State, after: State, user_id: Str) -> Bool {
  after.requests.all_changes(before.requests, (_, old_row, new_row) => {
    became = new_row else return false
    was = old_row else return became.answer is none and before.is_editor(user_id, became.asker_id)
    if was.answer is not none {
      return was == Request { ..became, handed_back: was.handed_back }
    }

    is_withdrawn = became.answer?.verdict is some(:withdrawn)
    was == Request { ..became, answer: none }
      and before.is_editor(user_id, if is_withdrawn { became.asker_id } else { became.giver_id })
  })
}

// A request that wasn't granted gave no lines, so none can be handed back.
pub fn gifts_are_handed_back_once(before: State, after: State, user_id: Str) -> Bool {
  after.requests.all_changes(before.requests, (_, old_row, new_row) => {
    if new_row?.handed_back == old_row?.handed_back { return true }
    (some(was), some(back)) = (old_row, new_row?.handed_back) else return false
    was.handed_back is none
      and back.lines <= lines_given(was.answer)
      and before.is_editor(user_id, was.asker_id)
  })
}

pub fn editors_keep_their_stretches(before: State, after: State, tx: Tx) -> Bool {
  after.stretches.all_changes(before.stretches, (_, old_row, new_row) => {
    (some(was), some(became)) = (old_row, new_row) else return true
    if became.editor_id == was.editor_id or not before.is_open(was.volume_id) { return true }
    was.editor_id == tx.user_id or tx.members.get(was.editor_id)?.disabled != false
  })
}

// A remark's owner decides who can read it.
pub fn remarks_have_the_right_owner(before: State, after: State) -> Bool {
  after.remarks.all_changes(before.remarks, (key, _, became) => {
    remark = became else return true
    after.reports.get(key.0)?.stretch_id == remark.owner
  })
}
