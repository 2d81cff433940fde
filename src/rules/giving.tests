import ../rows { Report }
import ../team { month }
import ./sample { broken, broken_from, by_chief, empty_report, force_gift, sample }

test "lines move only with the giving editor's consent" {
  expect broken("bo", db => force_gift(edit db, 1)) is none
  expect broken(each("ann", "chief", ""), db => force_gift(edit db, 1))
    == "lines move only with the giving editor's consent"
}

test "for 30 days after a stretch is taken from its editor, only they give its lines" {
  rule = "for 30 days after a stretch is taken from its editor, only they give its lines"
  expect broken_by_giving_after([handed("cy", "bo", ago: 720h)]) is none
  expect broken_by_giving_after([handed("chief", "bo")]) is none
  expect broken_by_giving_after([handed("bo", "chief"), handed("chief", "bo")]) is none

  expect broken_by_giving_after([handed("cy", "bo", ago: each(720h - 1ms, 0s, -1h))]) == rule
  expect broken_by_giving_after([handed("cy", "chief"), handed("chief", "bo")]) == rule
  expect broken_by_giving_after([handed("bo", "cy"), handed("cy", "bo")]) == rule
}

pub fn handed(from: Str, to: Str, ago: Duration = 0s) -> Amendment {
  Amendment { ..by_chief(:editor(from, to)), at: Moment.epoch() - ago }
}

// Bo gives a line, from a stretch that has this history.
fn broken_by_giving_after(amendments: [Amendment]) -> Text? {
  var before = sample()
  for i, amendment in amendments { before.amendments.put(("b", "{i}"), amendment) }
  broken_from(before, "bo", db => force_gift(edit db, 1))
}

test "nobody gives away lines that are used or reserved" {
  rule = "nobody gives away lines that are used or reserved"
  expect broken("bo", db => force_gift(edit db, 1_800)) is none
  expect broken("bo", db => force_gift(edit db, 1_801)) == rule

  with_a_line_used = broken("bo", db => {
    _ = db.stretches.update("b", it => if each(true, false) {
      it.accepted.lines = 1
    } else {
      it.pending.lines = 1
    })

    force_gift(edit db, 1_800)
  })

  expect with_a_line_used == rule
}

test "no stretch gives lines while last month's report is due" {
  rule = "no stretch gives lines while last month's report is due"
  december = Report {
    ..empty_report("1969-12", each(:waiting, :accepted, :returned)),
    stretch_id: "b",
  }

  expect broken_by_giving_with(december, first_month: "1969-12") is none

  for other in [
    Report { ..december, stretch_id: "a" },
    Report { ..december, month: month("1969-11") },
    Report { ..december, month: month("1970-01") },
  ] {
    expect broken_by_giving_with(other, first_month: "1969-12") == rule
    expect broken_by_giving_with(other, first_month: "1970-01") is none
    expect broken_by_giving_with(other, first_month: "1969-12", reported: 299) == rule
    expect broken_by_giving_with(other, first_month: "1969-12", reported: 300) is none
  }
}

// Bo gives a line as 1970 begins, with this report saved and this many of his entries reported.
fn broken_by_giving_with(report: Report, first_month: Str, reported: Size = 0) -> Text? {
  var before = sample()
  _ = before.volumes.update("v", it => { it.terms.first_month = month(first_month) })
  _ = before.stretches.update("b", it => { it.pending.entries = reported })
  before.reports.put("new", report)
  broken_from(before, "bo", db => force_gift(edit db, 1))
}
