// Who may hand in a report or decide on it, for which months, and what it holds.
import ../rows { Report }
import ../state { State }

// This could be broken by a new report, or by a new first month.
pub fn reports_follow_the_first_month(before: State, after: State) -> Bool {
  after.reports.all_changes(before.reports, (_, was, became) => {
    (none, some(added)) = (was, became) else return true
    stretch = after.stretches.get(added.stretch_id) else return false
    after.volumes.get(stretch.volume_id) is some(volume)
      and stretch.first_month(volume) <= added.month
  })
    and after.volumes.all_changes(before.volumes, (id, _, became) => {
      volume = became else return true
      if not before.is_open(id) { return true }
      first = after.first_reported(id) else return true
      volume.terms.first_month <= first
    })
}

pub fn editors_report_and_chiefs_decide(
  before: State,
  after: State,
  user_id: Str,
  is_chief: Bool,
) -> Bool {
  after.reports.all_changes(before.reports, (_, was, became) => match (was, became) {
    (none, some(added)) => added.status is :waiting and before.is_editor(user_id, added.stretch_id)
    (some(removed), none) => may_redo(before, user_id, removed)
    (some(a), some(b)) if b.status is :waiting =>
      a.stretch_id == b.stretch_id and a.month == b.month and may_redo(before, user_id, a)
    (some(a), some(b)) => is_chief and b == Report { ..a, status: b.status, held: b.held }
    (none, none) => true
  })
}

fn may_redo(db: State, user_id: Str, report: Report) -> Bool {
  report.status is not :accepted and db.is_editor(user_id, report.stretch_id)
}

// What a report holds is among its stretch's used lines, so `givers_keep_enough` keeps it there.
pub fn held_lines_stay_used(before: State, after: State, is_chief: Bool) -> Bool {
  after.reports.all_changes(before.reports, (_, was, new_row) => {
    became = new_row else return lines_held(was) == 0
    match became.status {
      :waiting => became.held == lines_held(was)
      :returned => became.held == max(lines_held(was), became.figures.lines)
      :accepted => is_chief and became.held == 0
    }
  })
}

fn lines_held(row: Report?) -> Int {
  report = row else return 0
  if report.status is :accepted { max(report.held, report.figures.lines) } else { report.held }
}

// A remark's owner decides who can read it.
pub fn remarks_have_the_right_owner(before: State, after: State) -> Bool {
  after.remarks.all_changes(before.remarks, (key, _, became) => {
    remark = became else return true
    after.reports.get(key.0)?.stretch_id == remark.owner
  })
}
