// Monthly reports. An editor hands one in, and a chief accepts it or returns it to be corrected.
import calls { Seen }
import time { YearMonth }
import server/backend { Now, Staff, Tx, User }
import server/private_rows { Private }
import ../share/room { Tally }
import ../share/terms { Count, Figures, Note }
import ../share/wording { month_name }
import ./access
import ./account
import ./rules/quotas { max_remarks }
import ./rows { Remark, Report, ReportStatus, Reversal, Stretch, Volume }
import ./state { State }

// All that a decision on a report depends on.
pub data ShownReport {
  key id: Text,
  month: YearMonth,
  figures: Figures,
  status: ReportStatus,
  revision: Int,
  held: Count,
}

pub data ShownRemark { author: Text, at: Moment, text: Text }

// `remarks` is empty for all but the stretch's editor and the chiefs.
pub data ListedReport { report: ShownReport, remarks: List<ShownRemark> }

fn shown(id: Str, saved: Report) -> ShownReport {
  Report { month, figures, status, revision, held, .. } = saved
  ShownReport { id, month, figures, status, revision, held }
}

pub fn shown_remark(db: State, remark: Remark) -> ShownRemark {
  ShownRemark { author: account.name_of(db, remark.author_id), at: remark.at, text: remark.text }
}

pub fn listed(db: State, user: User, id: Str, saved: Report) -> ListedReport {
  remarks = db.remarks.all().under(id).values().filter_map(it => access.remark(db, user, it))
  ListedReport { report: shown(id, saved), remarks: remarks.map(it => shown_remark(db, it)) }
}

// The latest month comes first.
export query list(user: User, db: State, stretch_id: Text) -> List<ListedReport> {
  access.reports(db, stretch_id)
    .map(((id, saved)) => listed(db, user, id, saved))
    .sorted_by(it => -it.report.month.first_day().day_number())
}

// `months` are those that could still be reported, latest first. `due` is last month, if it's one.
pub data Unreported { months: List<YearMonth> = [], due: YearMonth? = none }

export query unreported(_: User, db: State, now: Now, stretch_id: Text) -> Unreported {
  (stretch, volume) = access.stretch(db, stretch_id)
  current = time.date(now).year_month()
  months = stretch.first_month(volume)
    .through(current)
    .reversed()
    .filter(it => not is_reported(db, stretch_id, it))
  Unreported { months, due: due(db, stretch_id, stretch, volume, now) }
}

// Last month, if the stretch still has to report it.
pub fn due(
  db: State,
  stretch_id: Str,
  stretch: Stretch,
  volume: Volume,
  now: Moment,
) -> YearMonth? {
  // The rules would all hold if a report were always due, so this claims that one really is.
  claim if result is some(month) {
    month.months_until(time.date(now).year_month()) == 1
      and month >= stretch.first_month(volume)
      and stretch.accepted.entries + stretch.pending.entries < stretch.entries
      and every _, it in db.reports.contents() { it.stretch_id != stretch_id or it.month != month }
  }

  last_month = try time.date(now).year_month().plus_months(-1)
  is_finished = stretch.room(volume).unreported_entries() == 0
  if is_finished or last_month < stretch.first_month(volume) { return none }
  if is_reported(db, stretch_id, last_month) { none } else { last_month }
}

fn is_reported(db: State, stretch_id: Str, month: YearMonth) -> Bool {
  db.reports.find(it => it.month, (stretch_id, month.first_day())) is not none
}

// ## The editor's side

export mutation hand_in(
  user: User,
  edit db: State,
  edit tx: Tx,
  stretch_id: Text,
  month: YearMonth,
  figures: Figures,
  note: Note,
) {
  (stretch, volume) = access.own_stretch(db, user, stretch_id)
  check_month(month, stretch, volume, time.date(tx.now).year_month())
  if is_reported(db, stretch_id, month) {
    fail calls.invalid("There's already a report for {month_name(month)}.")
  }

  id = tx.new_id()
  report = Report { stretch_id, month, figures }
  check_figures(db, stretch_id, figures, replacing: 0)
  db.reports.insert(id, report)
  count(edit db, report, 1)
  add_note(edit db, edit tx, id, stretch_id, note)
}

// This hands the report in again, whether it was returned or is still waiting.
export mutation correct(
  user: User,
  edit db: State,
  edit tx: Tx,
  seen: Seen<ShownReport>,
  figures: Figures,
  note: Note,
) {
  id = seen.value.id
  saved = access.report_to_redo(db, user, id)
  seen.check_unchanged(shown(id, saved))
  check_figures(db, saved.stretch_id, figures, replacing: saved.figures.entries)
  corrected = Report { ..saved, figures, status: :waiting, revision: saved.revision + 1 }
  replace_report(edit db, id, saved, corrected)
  add_note(edit db, edit tx, id, saved.stretch_id, note)
}

export mutation withdraw(user: User, edit db: State, seen: Seen<ShownReport>) {
  id = seen.value.id
  saved = access.report_to_redo(db, user, id)
  seen.check_unchanged(shown(id, saved))
  if saved.held > 0 {
    fail calls.forbidden("This report was returned, so correct it instead, to 0 if need be.")
  }

  db.reports.remove(id)
  count(edit db, saved, -1)
  _ = db.remarks.remove_range(:under(id))
}

fn check_month(month: YearMonth, stretch: Stretch, volume: Volume, current: YearMonth) {
  claim succeeds == (stretch.first_month(volume) <= month <= current)

  first = stretch.first_month(volume)
  if month < first {
    subject = if first == volume.terms.first_month { "volume" } else { "stretch" }
    fail calls.invalid("Work on this {subject} starts in {month_name(first)}.", field: "month")
  }

  if month > current {
    fail calls.invalid("{month_name(month)} hasn't begun yet.", field: "month")
  }
}

// `replacing` is the number of entries in the figures that these take the place of.
fn check_figures(db: State, stretch_id: Str, figures: Figures, replacing: Int) {
  claim succeeds
    == (db.stretches.row(stretch_id) is some(saved)
      and db.is_open(saved.volume_id)
      and saved.accepted.entries + saved.pending.entries - replacing + figures.entries
        <= saved.entries
      and figures.entries <= figures.lines)

  (stretch, volume) = access.stretch(db, stretch_id)
  unreported = stretch.room(volume).unreported_entries() + replacing
  if figures.entries > unreported {
    fail calls.invalid("This stretch has {wording.entries(unreported)} left to report.")
  }

  if figures.lines < figures.entries {
    fail calls.invalid("Each entry takes at least one line. Are the two numbers swapped?")
  }
}

// ## The chief's side

export mutation accept(chief: Staff, edit db: State, seen: Seen<ShownReport>) {
  id = seen.value.id
  saved = access.report_to_decide(db, chief, id)
  seen.check_unchanged(shown(id, saved))
  if saved.status is not :waiting {
    fail calls.invalid("This report was already {saved.status.name}.")
  }

  replace_report(edit db, id, saved, Report { ..saved, status: :accepted, held: 0 })
}

// A report that was accepted by mistake can be returned too, and that goes in the history.
export mutation send_back(
  chief: Staff,
  edit db: State,
  edit tx: Tx,
  seen: Seen<ShownReport>,
  reason: Note,
) {
  id = seen.value.id
  saved = access.report_to_decide(db, chief, id)
  seen.check_unchanged(shown(id, saved))
  if saved.status is :returned { fail calls.invalid("This report was already returned.") }
  if reason.is_blank() {
    fail calls.invalid("Tell the editor what to change.", field: "reason")
  }

  held = max(saved.held, saved.figures.lines)
  replace_report(edit db, id, saved, Report { ..saved, status: :returned, held })
  add_remark(edit db, edit tx, id, saved.stretch_id, reason)
  if saved.status is :accepted {
    Report { stretch_id, month, figures, .. } = saved
    reversal = Reversal { chief_id: tx.user_id, at: tx.now, stretch_id, month, figures }
    db.reversals.insert((id, tx.new_id()), reversal)
  }
}

// ## Saving

fn replace_report(edit db: State, id: Str, saved: Report, changed: Report) {
  db.reports.put(id, changed)
  count(edit db, saved, -1)
  count(edit db, changed, 1)
}

// Adds a report to its stretch's totals, or takes it out of them if `sign` is -1.
fn count(edit db: State, report: Report, sign: Int) {
  (stretch, _) = access.stretch(db, report.stretch_id)
  accepted = added(stretch.accepted, report.accepted(), sign)
  pending = added(stretch.pending, report.pending(), sign)
  db.stretches.put(report.stretch_id, Stretch { ..stretch, accepted, pending })
}

fn added(total: Tally, part: Tally, sign: Int) -> Tally {
  Tally { entries: total.entries + sign * part.entries, lines: total.lines + sign * part.lines }
}

fn add_note(edit db: State, edit tx: Tx, report_id: Str, stretch_id: Str, note: Note) {
  if note.is_blank() { return }
  if db.remarks.count_under(report_id) >= max_remarks {
    fail calls.invalid(
      "This report has no room for more notes. Hand it in without one.",
      field: "note",
    )
  }

  add_remark(edit db, edit tx, report_id, stretch_id, note)
}

fn add_remark(edit db: State, edit tx: Tx, report_id: Str, stretch_id: Str, text: Note) {
  remark = Remark { author_id: tx.user_id, at: tx.now, text }
  db.remarks.insert((report_id, tx.new_id()), Private(stretch_id, remark))
}
