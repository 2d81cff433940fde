import server/private_rows { Private }
import ../../share/room { Tally }
import ../../share/terms { Figures }
import ./records { broken_by_correcting, correction, reversal_of }
import ./sample { broken, broken_from, empty_report, sample, signed_by }

test "no report is from before its volume's first month" {
  rule = "no report is from before its stretch's first month"
  (in_time, too_late) = (correction("Volume I", "2026-12"), correction("Volume I", "2027-01"))
  expect broken_by_correcting(in_time.became, [in_time]) is none
  expect broken_by_correcting(too_late.became, [too_late]) == rule
  expect broken("ann", db => db.reports.put("new", empty_report("2026-09", :waiting))) is none
  expect broken("ann", db => db.reports.put("new", empty_report("2026-08", :waiting))) == rule
}

const reporting = "only its editor hands in a stretch's reports, and only a chief decides on them"

test "only its editor hands in or withdraws a report" {
  added = empty_report("2027-02", :waiting)
  expect broken("ann", db => db.reports.put("new", added)) is none
  expect broken("ann", db => db.reports.remove("waiting")) is none
  expect broken(each("bo", "chief"), db => db.reports.put("new", added)) == reporting
  expect broken(each("bo", "chief"), db => db.reports.remove("waiting")) == reporting
  expect broken("ann", db => db.reports.remove("accepted")) == reporting
  expect broken("ann", db => db.reports.put("accepted", added)) == reporting
  expect broken("ann", db => db.reports.put("accepted", empty_report("2026-12", :waiting)))
    == reporting
  expect broken("ann", db => db.reports.put("waiting", added)) == reporting  // It's another month.
}

test "only a chief decides on a report, and they can't alter its figures" {
  decided = empty_report("2027-01", each(:accepted, :returned))
  altered = Report { ..decided, figures: Figures { entries: 0, lines: 1 } }
  expect broken("chief", db => db.reports.put("waiting", decided)) is none
  expect broken("chief", db => db.reports.put("waiting", altered)) == reporting
  expect broken("ann", db => db.reports.put("waiting", decided)) == reporting
  expect broken("ann", db => db.reports.put("new", empty_report("2027-02", :accepted))) == reporting
}

const stay_used = "accepted or returned lines stay used until a chief accepts other figures"

test "accepted lines stay used until a chief accepts other figures" {
  accepted = Report {
    ..empty_report("2027-02", :accepted),
    figures: Figures { entries: 0, lines: 800 },
  }

  returned = Report { ..accepted, status: :returned, held: 800 }
  corrected = Report { ..empty_report("2027-02", :waiting), held: 800 }
  expect broken_by_replacing("chief", accepted, returned) is none
  expect broken_by_replacing("ann", returned, corrected) is none
  expect broken_by_replacing("chief", corrected, empty_report("2027-02", :accepted)) is none

  expect broken_by_replacing("chief", accepted, Report { ..returned, held: 799 }) == stay_used
  expect broken_by_replacing("ann", returned, Report { ..corrected, held: 799 }) == stay_used
  expect broken_by_replacing("ann", returned, none) == stay_used
  expect broken_by_replacing("chief", corrected, empty_report("2027-02", :returned)) == stay_used
}

test "a report holds exactly the most lines that it has been returned with, until it's accepted" {
  (held, lines, most) = each((0, 800, 800), (600, 900, 900), (900, 300, 900))
  waiting = Report {
    ..empty_report("2027-02", :waiting),
    figures: Figures { entries: 0, lines },
    held,
  }

  returned = Report { ..waiting, status: :returned, held: most }
  expect broken_by_replacing("chief", waiting, returned) is none
  expect broken_by_replacing("chief", waiting, Report { ..returned, held: most + each(-1, 1) })
    == stay_used
  expect broken_by_replacing("chief", waiting, Report { ..returned, status: :accepted })
    == stay_used
}

// Replaces or removes one of Ann's reports, and keeps her totals and the record in step.
fn broken_by_replacing(user_id: Str, was: Report, became: Report?) -> Text? {
  var before = sample()
  set_report(edit before, was)
  broken_from(before, user_id, db => {
    set_report(edit db, became)
    if was.status is :accepted { db.reversals.put(("new", "1"), reversal_of(was)) }
  })
}

fn set_report(edit db: State, report: Report?) {
  if report is some(row) { db.reports.put("new", row) } else { db.reports.remove("new") }
  _ = db.stretches.update("a", it => {
    it.accepted = report?.accepted() else Tally {}
    it.pending = report?.pending() else Tally {}
  })
}

test "a remark belongs to its report's stretch" {
  (report_id, owner) = each(("waiting", "b"), ("withdrawn", "a"))
  expect broken("chief", db => db.remarks.put((report_id, "1"), Private(owner, signed_by("chief"))))
    == "a remark belongs to its report's stretch"
}
