// The history is all that holds a chief to account, so it has to be whole and true.
import ../rows { Change, Correction, Report, Reversal }
import ../state { State }
import ./proposals { agreed }

// Each change to the entries or the editor of an open volume's stretch adds exactly one amendment,
// unless an agreed proposal is its record. An amendment could then start a wait, so there's none.
pub fn amendments_are_recorded(before: State, after: State) -> Bool {
  after.stretches.all_changes(before.stretches, (id, old_row, new_row) => {
    (some(was), some(became)) = (old_row, new_row) else return true
    (is_revised, is_handed_over) =
      (became.entries != was.entries, became.editor_id != was.editor_id)
    if not (before.is_open(was.volume_id) and (is_revised or is_handed_over)) { return true }

    added = after.amendments.count_under(id) - before.amendments.count_under(id)
    if agreed(before, after, id) is not none { return added == 0 }
    if is_revised != is_handed_over { return added == 1 }
    added == 2
      and is_added(before, after, id, :entries(was.entries, became.entries))
      and is_added(before, after, id, :editor(was.editor_id, became.editor_id))
  })
}

fn is_added(before: State, after: State, stretch_id: Str, change: Change) -> Bool {
  amendments = after.amendments.all().under(stretch_id).to_list()
  amendments.any(((key, it)) => it.change == change and not before.amendments.has(key))
}

// An amendment says what its change did, who made it and when. It's never edited or removed.
pub fn amendments_are_true(before: State, after: State, user_id: Str, now: Moment) -> Bool {
  after.amendments.all_changes(before.amendments, (key, old_row, new_row) => {
    (none, some(added)) = (old_row, new_row) else return false
    was = before.stretches.get(key.0) else return false
    became = after.stretches.get(key.0) else return false
    is_what_happened = match added.change {
      :entries(from, to) => from == was.entries and to == became.entries and from != to
      :editor(from, to) => from == was.editor_id and to == became.editor_id and from != to
    }

    is_what_happened and added.chief_id == user_id and added.at == now
  })
}

// However a report stops being accepted, that adds exactly one reversal.
pub fn reversals_are_recorded(before: State, after: State) -> Bool {
  after.reports.all_changes(before.reports, (id, was, became) => {
    not is_accepted(was)
      or is_accepted(became)
      or after.reversals.count_under(id) == before.reversals.count_under(id) + 1
  })
}

// A reversal says what had been accepted, who returned it and when. It's never edited or removed.
pub fn reversals_are_true(before: State, after: State, user_id: Str, now: Moment) -> Bool {
  after.reversals.all_changes(before.reversals, (key, old_row, new_row) => {
    (none, some(added)) = (old_row, new_row) else return false
    Report { stretch_id, month, figures, status, .. } = before.reports.get(key.0) else return false
    status is :accepted
      and not is_accepted(after.reports.get(key.0))
      and added == Reversal { chief_id: user_id, at: now, stretch_id, month, figures }
  })
}

fn is_accepted(report: Report?) -> Bool { report?.status is some(:accepted) }

// Any change to an open volume adds exactly one correction.
pub fn corrections_are_recorded(before: State, after: State) -> Bool {
  after.volumes.all_changes(before.volumes, (id, was, became) => {
    not before.is_open(id)
      or became == was
      or after.corrections.count_under(id) == before.corrections.count_under(id) + 1
  })
}

// A correction has the old and new values, who made it and when. It's never edited or removed.
pub fn corrections_are_true(before: State, after: State, user_id: Str, now: Moment) -> Bool {
  after.corrections.all_changes(before.corrections, (key, old_row, new_row) => {
    (none, some(added)) = (old_row, new_row) else return false
    was = before.volumes.get(key.0)?.terms.heading() else return false
    became = after.volumes.get(key.0)?.terms.heading() else return false
    before.is_open(key.0)
      and was != became
      and added == Correction { chief_id: user_id, at: now, was, became }
  })
}

// The history takes a gift's giver and its time from the answer's remark.
pub fn requests_are_signed(before: State, after: State, user_id: Str, now: Moment) -> Bool {
  after.requests.all_changes(before.requests, (_, was, became) => {
    request = became else return true
    if was?.reason == request.reason and was?.answer == request.answer { return true }
    latest = request.answer?.remark else request.reason
    latest.author_id == user_id and latest.at == now
  })
}

// A handing back says who did it and when. Its lines are those that moved, by `sums.gifts_add_up`.
pub fn hand_backs_are_true(before: State, after: State, user_id: Str, now: Moment) -> Bool {
  after.requests.all_changes(before.requests, (_, was, became) => {
    if was?.handed_back is some(recorded) { return became?.handed_back == recorded }
    added = became?.handed_back else return true
    added.editor_id == user_id and added.at == now
  })
}
