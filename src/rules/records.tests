import ../../share/terms { Entries, Figures, Heading, Title, VolumeTerms }
import ../rows { Amendment, Answer, Request, Stretch }
import ../team { month, volume_terms }
import ./sample { anns_request, broken, broken_from, by_chief, empty_report, sample, signed_by }
import ./volumes { force_entries }

const unrecorded = "every handover and revision is on record"
const untrue = "an amendment is true, and stays on record"

// The chief gives Ann's stretch this editor and these entries, and records these amendments.
fn broken_by_amending(editor_id: Str, entries: Entries, amendments: [Amendment]) -> Text? {
  broken("chief", db => {
    _ = db.stretches.update("a", it => { it = Stretch { ..it, editor_id, entries } })
    for i, amendment in amendments { db.amendments.put(("a", "new {i}"), amendment) }
  })
}

test "every handover and revision is on record, once" {
  (handover, revision) = (by_chief(:editor("ann", "cy")), by_chief(:entries(300, 310)))
  expect broken_by_amending("cy", 300, [handover]) is none
  expect broken_by_amending("ann", 310, [revision]) is none
  expect broken_by_amending("cy", 310, [handover, revision]) is none

  expect broken_by_amending("cy", 300, []) == unrecorded
  expect broken_by_amending("ann", 310, []) == unrecorded
  expect broken_by_amending("cy", 310, [revision]) == unrecorded
  expect broken_by_amending("cy", 310, [revision, revision]) == unrecorded
  expect broken_by_amending("cy", each(300, 310), [handover, handover]) == unrecorded
}

test "an amendment says what happened, who did it and when" {
  handover = by_chief(:editor("ann", "cy"))
  for lie in [
    by_chief(:editor("bo", "cy")),
    by_chief(:editor("ann", "bo")),
    by_chief(:entries(300, 300)),
    Amendment { ..handover, chief_id: "ann" },
    Amendment { ..handover, at: Moment.epoch() + 1s },
  ] {
    expect broken_by_amending("cy", 300, [lie]) == untrue
  }

  for lie in [Change.entries(299, 310), :entries(300, 311), :editor("ann", "ann")] {
    expect broken_by_amending("ann", 310, [by_chief(lie)]) == untrue
  }

  expect broken("chief", db => db.amendments.put((each("a", "gone"), "2"), handover)) == untrue
}

test "an amendment stays on record" {
  expect broken("chief", db => db.amendments.remove(("a", "1"))) == untrue
  expect broken("chief", db => {
    force_entries(edit db, 310)
    db.amendments.put(("a", "1"), by_chief(:entries(300, 310)))
  }) == untrue
}

pub fn reversal_of(report: Report) -> Reversal {
  Report { stretch_id, month, figures, .. } = report
  Reversal { chief_id: "chief", at: Moment.epoch(), stretch_id, month, figures }
}

// The chief returns one of Ann's reports, and records these reversals of it.
fn broken_by_returning(id: Str, reversals: [Reversal]) -> Text? {
  broken("chief", db => {
    _ = db.reports.update(id, it => { it.status = :returned })
    for i, reversal in reversals { db.reversals.put((id, "{i}"), reversal) }
  })
}

const false_reversal = "the record of a reversal is true, and never changes"

test "every reversal is on record, once, and no other return is" {
  (rule, reversal) =
    ("every reversal is on record", reversal_of(empty_report("2026-12", :accepted)))
  expect broken_by_returning("accepted", [reversal]) is none
  expect broken_by_returning("accepted", []) == rule
  expect broken_by_returning("accepted", [reversal, reversal]) == rule
  expect broken_by_returning("waiting", [reversal_of(empty_report("2027-01", :waiting))])
    == false_reversal
  expect broken("chief", db => db.reversals.put((each("accepted", "gone"), "1"), reversal))
    == false_reversal
}

test "the record of a reversal is true, and never changes" {
  truth = reversal_of(empty_report("2026-12", :accepted))
  for lie in [
    Reversal { ..truth, chief_id: "ann" },
    Reversal { ..truth, at: Moment.epoch() + 1s },
    Reversal { ..truth, stretch_id: "b" },
    Reversal { ..truth, month: month("2027-01") },
    Reversal { ..truth, figures: Figures { entries: 1, lines: 0 } },
    Reversal { ..truth, figures: Figures { entries: 0, lines: 1 } },
  ] {
    expect broken_by_returning("accepted", [lie]) == false_reversal

    var before = sample()
    before.reversals.put(("accepted", "1"), lie)
    expect broken_from(before, "chief", db => db.reversals.put(("accepted", "1"), truth))
      == false_reversal
    expect broken_from(before, "chief", db => db.reversals.remove(("accepted", "1")))
      == false_reversal
  }
}

pub fn correction(title: Title, first_month: Str) -> Correction {
  became = Heading { title, first_month: month(first_month) }
  Correction { chief_id: "chief", at: Moment.epoch(), was: volume_terms().heading(), became }
}

// The chief gives the volume this heading, and records these corrections.
pub fn broken_by_correcting(heading: Heading, corrections: [Correction]) -> Text? {
  Heading { title, first_month } = heading
  broken("chief", db => {
    _ = db.volumes.update("v", it => { it.terms = VolumeTerms { ..it.terms, title, first_month } })
    for i, row in corrections { db.corrections.put(("v", "{i}"), row) }
  })
}

test "every correction of an open volume is on record, once" {
  rule = "every correction of an open volume is on record"
  made = each(correction("Volume One", "2026-09"), correction("Volume I", "2026-10"))
  expect broken_by_correcting(made.became, [made]) is none
  expect broken_by_correcting(made.became, []) == rule
  expect broken_by_correcting(made.became, [made, made]) == rule
}

test "the record of a correction is true, and never changes" {
  rule = "the record of a correction is true, and never changes"
  (truth, other) = (correction("Volume One", "2026-10"), correction("Volume One", "2026-11").became)
  for lie in [
    Correction { ..truth, chief_id: "ann" },
    Correction { ..truth, at: Moment.epoch() + 1s },
    Correction { ..truth, was: other },
    Correction { ..truth, became: other },
  ] {
    expect broken_by_correcting(truth.became, [lie]) == rule
  }

  expect broken_by_correcting(truth.was, [Correction { ..truth, became: truth.was }]) == rule

  var before = sample()
  before.corrections.put(("v", "1"), truth)
  expect broken_from(before, "chief", db => db.corrections.remove(("v", "1"))) == rule
  expect broken_from(before, "chief", db => db.corrections.put(("v", "1"), Correction {
    ..truth,
    became: other,
  })) == rule
}

test "a request or an answer says who made it, and when" {
  rule = "a request or an answer says who made it, and when"
  remark = each(signed_by("ann"), signed_by("bo", at: Moment.epoch() + 1s))
  asked = Request { asker_id: "b", giver_id: "a", lines: 1, reason: remark }
  answered = Request { ..anns_request(none), answer: Answer { verdict: :declined, remark } }
  expect broken("bo", db => db.requests.put("new", asked)) == rule
  expect broken("bo", db => db.requests.put("open", answered)) == rule
}
