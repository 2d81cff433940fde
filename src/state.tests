// These tests break each rule on purpose. The mutations never do, so nothing else would notice if a
// rule were weakened or removed.
import ../share/alphabet { Span }
import ../share/split { Split }
import ../share/terms { Entries, Figures, Heading, Lines, Title, VolumeTerms }
import ./rows { Answer, Change, Closing, HandBack, Origin, Outcome, ReportStatus, Verdict }
import ./team { month, usual_split, volume_terms }
import ../share/room

// An open volume of 6,000 lines, in which Ann has the stretch "a" and Bo has "b". Each has 3,000
// lines, of which 1,200 are reserved.
fn sample() -> State {
  var db = State {}
  db.volumes.put("v", Volume { terms: volume_terms(), shared_out: 6_000, is_open: true })
  for (id, editor_id) in [("a", "ann"), ("b", "bo")] {
    span = Span { first: id, last: id }
    db.stretches.put(id, Stretch { volume_id: "v", span, editor_id, entries: 300, allotted: 3_000 })
  }

  db.reports.put("waiting", empty_report("2027-01", :waiting))
  db.reports.put("accepted", empty_report("2026-12", :accepted))
  db.requests.put("open", anns_request(none))
  db.requests.put("declined", anns_request(:declined))
  db.amendments.put(("a", "1"), by_chief(:entries(200, 300)))
  db
}

fn by_chief(change: Change) -> Amendment {
  Amendment { chief_id: "chief", at: Moment.epoch(), change }
}

// One of Ann's reports. It's empty so that her totals needn't change with it.
fn empty_report(for_month: Str, status: ReportStatus) -> Report {
  Report {
    stretch_id: "a",
    month: month(for_month),
    figures: Figures { entries: 0, lines: 0 },
    status,
  }
}

fn anns_request(verdict: Verdict?) -> Request {
  answer = verdict.map(it => Answer { verdict: it, remark: signed_by("bo") })
  Request { asker_id: "a", giver_id: "b", lines: 2_000, reason: signed_by("ann"), answer }
}

fn signed_by(author_id: Str, at: Moment = Moment.epoch()) -> Remark {
  Remark { author_id, at, text: "" }
}

// Moves lines from Bo to Ann, with none of the mutation's checks.
fn force_gift(edit db: State, lines: Lines) {
  db.requests.put("open", anns_request(:given(lines)))
  force_move(edit db, lines)
}

fn force_move(edit db: State, lines: Lines) {
  _ = db.stretches.update("a", it => { it.received += lines })
  _ = db.stretches.update("b", it => { it.given += lines })
}

// Returns the name of the rule that this person would break by this edit, if any.
fn broken(user_id: Str, make_edit: fn(edit State)) -> Text? {
  broken_from(sample(), user_id, make_edit)
}

fn broken_from(before: State, user_id: Str, make_edit: fn(edit State)) -> Text? {
  broken_in(change_by(user_id), before, make_edit)
}

// For a rule that looks at the team, whose members have to be added to the change first.
fn broken_in(take tx: saved_state.Tx, before: State, make_edit: fn(edit State)) -> Text? {
  var after = copy before
  make_edit(edit after)
  saved_state.run_rules(before, after, edit tx)
  tx.broken_rule.map(rule => Text("{rule.text()}"))
}

// It's made as 1970 begins, and only "chief" is a chief.
fn change_by(user_id: Str) -> saved_state.Tx {
  role = if user_id == "chief" { Role.chief } else { Role.editor }
  saved_state.fake_tx(user_id, Moment.epoch(), role.rank())
}

// Returns their id.
fn add_member(edit tx: saved_state.Tx, name: Str) -> Text {
  members.add_account(edit tx, name, members.no_password(), database).id
}

test "only a chief can set someone else's name" {
  expect broken(each("ann", "chief"), db => db.names.put("ann", "Ann")) is none
  expect broken("bo", db => db.names.put("ann", "Ann")) is not none
}

test "nobody is given a name that another member has" {
  rule = "nobody is given a name that another member has"
  expect broken_by_naming("Bo", each("Zoë", " zoË\u{a0}", "Zoe\u{308}")) == rule
  expect broken_by_naming("Bo", each("BO", "Zoe", "Withdrawn")) is none
  expect broken_by_naming("Zoë", "Zoë") is none
}

test "nobody is given a name with an invisible character" {
  expect broken_by_naming(each("Bo", "Bo\u{200b}"), each("Zoë\u{200b}", "B\no"))
    == "nobody is given a name with an invisible character"
  expect broken_by_naming("Bo\u{200b}", each("Bo\u{200b}", "Bo", "\u{feff}Bo\n")) is none
}

// The chief renames someone who has a colleague called Zoë.
fn broken_by_naming(was: UserName, became: UserName) -> Text? {
  var before = State {}, tx = change_by("chief")
  before.names.put(add_member(edit tx, "zoe"), "Zoë")
  before.names.put("not a member", "Withdrawn")
  renamed = add_member(edit tx, "renamed")
  before.names.put(renamed, was)
  broken_in(tx, before, db => db.names.put(renamed, became))
}

const chiefs_set_terms = "only a chief or an agreement sets a volume's or a stretch's terms"

test "only a chief plans a volume, or revises a stretch" {
  (plan, rule) = (Volume { terms: volume_terms() }, chiefs_set_terms)
  expect broken("chief", db => db.volumes.put("new", plan)) is none
  expect broken("ann", db => db.volumes.put("new", plan)) == rule
  expect broken("ann", db => {
    _ = db.stretches.update("a", it => { it.entries = 1 })
  }) == rule
}

test "an open volume's total never changes, even by closing it again" {
  closed = Volume { terms: volume_terms(), shared_out: 6_000 }
  expect broken("chief", db => db.volumes.put("v", closed))
    == "only an open volume's title and first month can change"
}

test "an open volume's other terms are fixed too, and it can't be scrapped" {
  rule = broken("chief", db => match each(0..4) {
    0 => db.volumes.remove("v")
    1 => _ = db.volumes.update("v", it => { it.terms.minimum = 1 })
    2 => _ = db.volumes.update("v", it => { it.terms.lines_per_page = 1 })
    else => db.volumes.put("v", Volume {
      terms: VolumeTerms { ..volume_terms(), total: 1 },
      shared_out: 1,
      is_open: true,
    })
  })

  expect rule == "only an open volume's title and first month can change"
}

fn correction(title: Title, first_month: Str) -> Correction {
  became = Heading { title, first_month: month(first_month) }
  Correction { chief_id: "chief", at: Moment.epoch(), was: volume_terms().heading(), became }
}

// The chief gives the volume this heading, and records these corrections.
fn broken_by_correcting(heading: Heading, corrections: [Correction]) -> Text? {
  Heading { title, first_month } = heading
  broken("chief", db => {
    _ = db.volumes.update("v", it => { it.terms = VolumeTerms { ..it.terms, title, first_month } })
    for i, row in corrections { db.corrections.put(("v", "{i}"), row) }
  })
}

test "no report is from before its volume's first month" {
  rule = "no report is from before its stretch's first month"
  (in_time, too_late) = (correction("Volume I", "2026-12"), correction("Volume I", "2027-01"))
  expect broken_by_correcting(in_time.became, [in_time]) is none
  expect broken_by_correcting(too_late.became, [too_late]) == rule
  expect broken("ann", db => db.reports.put("new", empty_report("2026-09", :waiting))) is none
  expect broken("ann", db => db.reports.put("new", empty_report("2026-08", :waiting))) == rule
}

test "every correction of an open volume is on record, once" {
  rule = "every correction of an open volume is on record"
  made = each(correction("Volume One", "2026-09"), correction("Volume I", "2026-10"))
  expect broken_by_correcting(made.became, [made]) is none
  expect broken_by_correcting(made.became, []) == rule
  expect broken_by_correcting(made.became, [made, made]) == rule
}

test "the record of a correction is true, and never changes" {
  rule = "the record of a correction is true, and never changes"
  (truth, other) = (correction("Volume One", "2026-10"), correction("Volume One", "2026-11").became)
  for lie in [
    Correction { ..truth, chief_id: "ann" },
    Correction { ..truth, at: Moment.epoch() + 1s },
    Correction { ..truth, was: other },
    Correction { ..truth, became: other },
  ] {
    expect broken_by_correcting(truth.became, [lie]) == rule
  }

  expect broken_by_correcting(truth.was, [Correction { ..truth, became: truth.was }]) == rule

  var before = sample()
  before.corrections.put(("v", "1"), truth)
  expect broken_from(before, "chief", db => db.corrections.remove(("v", "1"))) == rule
  expect broken_from(before, "chief", db => db.corrections.put(("v", "1"), Correction {
    ..truth,
    became: other,
  })) == rule
}

test "a chief can't move lines by changing what was allotted" {
  rule = broken("chief", db => {
    _ = db.stretches.update("a", it => { it.allotted -= 1 })
    _ = db.stretches.update("b", it => { it.allotted += 1 })
  })

  expect rule == "an open volume's stretches keep what they were allotted"
}

test "a stretch can't bring new lines into a volume" {
  extra = sample().stretches.get("a") else never
  expect broken("chief", db => db.stretches.put("c", extra)) == fixed_letters
  expect broken("chief", db => {
    _ = db.stretches.update("a", it => { it.received += 1 })
  }) == "a volume's allowances add up"
}

const fixed_letters = "an open volume's stretches and letters change only by an agreed split"

test "an open volume's stretches keep their letters" {
  span = each(Span { first: "aa", last: "a" }, Span { first: "a", last: "am" })
  expect broken("chief", db => {
    _ = db.stretches.update("a", it => { it.span = span })
  }) == fixed_letters
}

// Opens a plan that has one stretch of 6,000 lines, with none of the mutation's checks.
fn broken_by_opening(entries: Entries) -> Text? {
  (plan, span) =
    (Volume { terms: volume_terms(), shared_out: 6_000 }, Span { first: "a", last: "z" })
  stretch = Stretch { volume_id: "v", span, editor_id: "ann", entries, allotted: 6_000 }
  var before = State {}
  before.volumes.put("v", plan)
  before.stretches.put("a", stretch)
  broken_from(before, "chief", db => db.volumes.put("v", Volume { ..plan, is_open: true }))
}

test "a volume only opens with the minimum for every entry" {
  expect broken_by_opening(1_500) is none
  expect broken_by_opening(1_501)
    == "a volume opens with its total shared out, and the minimum for every entry"
}

// Revises the entries of Ann's stretch, on the record, with none of the mutation's checks.
fn force_entries(edit db: State, entries: Entries) {
  _ = db.stretches.update("a", it => { it.entries = entries })
  db.amendments.put(("a", "2"), by_chief(:entries(300, entries)))
}

test "entries are only added where there are lines to reserve for them" {
  rule = "entries are only added where there are lines to reserve for them"
  expect broken("chief", db => force_entries(edit db, 750)) is none
  expect broken("chief", db => force_entries(edit db, 751)) == rule

  var overspent = sample()
  _ = overspent.stretches.update("a", it => if each(true, false) {
    it.accepted.lines = 4_000
  } else {
    it.pending.lines = 4_000
  })

  expect broken_from(overspent, "chief", db => force_entries(edit db, 301)) == rule
  expect broken_from(overspent, "chief", db => force_entries(edit db, 299)) is none
}

const reporting = "only its editor hands in a stretch's reports, and only a chief decides on them"

test "only its editor hands in or withdraws a report" {
  added = empty_report("2027-02", :waiting)
  expect broken("ann", db => db.reports.put("new", added)) is none
  expect broken("ann", db => db.reports.remove("waiting")) is none
  expect broken(each("bo", "chief"), db => db.reports.put("new", added)) == reporting
  expect broken(each("bo", "chief"), db => db.reports.remove("waiting")) == reporting
  expect broken("ann", db => db.reports.remove("accepted")) == reporting
  expect broken("ann", db => db.reports.put("accepted", added)) == reporting
  expect broken("ann", db => db.reports.put("accepted", empty_report("2026-12", :waiting)))
    == reporting
  expect broken("ann", db => db.reports.put("waiting", added)) == reporting  // It's another month.
}

test "only a chief decides on a report, and they can't alter its figures" {
  decided = empty_report("2027-01", each(:accepted, :returned))
  altered = Report { ..decided, figures: Figures { entries: 0, lines: 1 } }
  expect broken("chief", db => db.reports.put("waiting", decided)) is none
  expect broken("chief", db => db.reports.put("waiting", altered)) == reporting
  expect broken("ann", db => db.reports.put("waiting", decided)) == reporting
  expect broken("ann", db => db.reports.put("new", empty_report("2027-02", :accepted))) == reporting
}

const stay_used = "accepted or returned lines stay used until a chief accepts other figures"

test "accepted lines stay used until a chief accepts other figures" {
  accepted = Report {
    ..empty_report("2027-02", :accepted),
    figures: Figures { entries: 0, lines: 800 },
  }

  returned = Report { ..accepted, status: :returned, held: 800 }
  corrected = Report { ..empty_report("2027-02", :waiting), held: 800 }
  expect broken_by_replacing("chief", accepted, returned) is none
  expect broken_by_replacing("ann", returned, corrected) is none
  expect broken_by_replacing("chief", corrected, empty_report("2027-02", :accepted)) is none

  expect broken_by_replacing("chief", accepted, Report { ..returned, held: 799 }) == stay_used
  expect broken_by_replacing("ann", returned, Report { ..corrected, held: 799 }) == stay_used
  expect broken_by_replacing("ann", returned, none) == stay_used
  expect broken_by_replacing("chief", corrected, empty_report("2027-02", :returned)) == stay_used
}

test "a report holds exactly the most lines that it has been returned with, until it's accepted" {
  (held, lines, most) = each((0, 800, 800), (600, 900, 900), (900, 300, 900))
  waiting = Report {
    ..empty_report("2027-02", :waiting),
    figures: Figures { entries: 0, lines },
    held,
  }

  returned = Report { ..waiting, status: :returned, held: most }
  expect broken_by_replacing("chief", waiting, returned) is none
  expect broken_by_replacing("chief", waiting, Report { ..returned, held: most + each(-1, 1) })
    == stay_used
  expect broken_by_replacing("chief", waiting, Report { ..returned, status: :accepted })
    == stay_used
}

// Replaces or removes one of Ann's reports, and keeps her totals and the record in step.
fn broken_by_replacing(user_id: Str, was: Report, became: Report?) -> Text? {
  var before = sample()
  set_report(edit before, was)
  broken_from(before, user_id, db => {
    set_report(edit db, became)
    if was.status is :accepted { db.reversals.put(("new", "1"), reversal_of(was)) }
  })
}

fn set_report(edit db: State, report: Report?) {
  if report is some(row) { db.reports.put("new", row) } else { db.reports.remove("new") }
  _ = db.stretches.update("a", it => {
    it.accepted = report?.accepted() else room.Tally {}
    it.pending = report?.pending() else room.Tally {}
  })
}

test "a stretch's totals don't change without its reports" {
  rule = broken("ann", db => {
    _ = db.stretches.update("a", it => match each(0..4) {
      0 => it.accepted.entries += 1
      1 => it.accepted.lines += 1
      2 => it.pending.entries += 1
      else => it.pending.lines += 1
    })
  })

  expect rule == "a stretch's totals are the sums of its reports"
}

test "lines move only with the giving editor's consent" {
  expect broken("bo", db => force_gift(edit db, 1)) is none
  expect broken(each("ann", "chief", ""), db => force_gift(edit db, 1))
    == "lines move only with the giving editor's consent"
}

test "for 30 days after a stretch is taken from its editor, only they give its lines" {
  rule = "for 30 days after a stretch is taken from its editor, only they give its lines"
  expect broken_by_giving_after([handed("cy", "bo", ago: 720h)]) is none
  expect broken_by_giving_after([handed("chief", "bo")]) is none
  expect broken_by_giving_after([handed("bo", "chief"), handed("chief", "bo")]) is none

  expect broken_by_giving_after([handed("cy", "bo", ago: each(720h - 1ms, 0s, -1h))]) == rule
  expect broken_by_giving_after([handed("cy", "chief"), handed("chief", "bo")]) == rule
  expect broken_by_giving_after([handed("bo", "cy"), handed("cy", "bo")]) == rule
}

fn handed(from: Str, to: Str, ago: Duration = 0s) -> Amendment {
  Amendment { ..by_chief(:editor(from, to)), at: Moment.epoch() - ago }
}

// Bo gives a line, from a stretch that has this history.
fn broken_by_giving_after(amendments: [Amendment]) -> Text? {
  var before = sample()
  for i, amendment in amendments { before.amendments.put(("b", "{i}"), amendment) }
  broken_from(before, "bo", db => force_gift(edit db, 1))
}

test "nobody gives away lines that are used or reserved" {
  rule = "nobody gives away lines that are used or reserved"
  expect broken("bo", db => force_gift(edit db, 1_800)) is none
  expect broken("bo", db => force_gift(edit db, 1_801)) == rule

  with_a_line_used = broken("bo", db => {
    _ = db.stretches.update("b", it => if each(true, false) {
      it.accepted.lines = 1
    } else {
      it.pending.lines = 1
    })

    force_gift(edit db, 1_800)
  })

  expect with_a_line_used == rule
}

test "no stretch gives lines while last month's report is due" {
  rule = "no stretch gives lines while last month's report is due"
  december = Report {
    ..empty_report("1969-12", each(:waiting, :accepted, :returned)),
    stretch_id: "b",
  }

  expect broken_by_giving_with(december, first_month: "1969-12") is none

  for other in [
    Report { ..december, stretch_id: "a" },
    Report { ..december, month: month("1969-11") },
    Report { ..december, month: month("1970-01") },
  ] {
    expect broken_by_giving_with(other, first_month: "1969-12") == rule
    expect broken_by_giving_with(other, first_month: "1970-01") is none
    expect broken_by_giving_with(other, first_month: "1969-12", reported: 299) == rule
    expect broken_by_giving_with(other, first_month: "1969-12", reported: 300) is none
  }
}

// Bo gives a line as 1970 begins, with this report saved and this many of his entries reported.
fn broken_by_giving_with(report: Report, first_month: Str, reported: Size = 0) -> Text? {
  var before = sample()
  _ = before.volumes.update("v", it => { it.terms.first_month = month(first_month) })
  _ = before.stretches.update("b", it => { it.pending.entries = reported })
  before.reports.put("new", report)
  broken_from(before, "bo", db => force_gift(edit db, 1))
}

test "a request is made by its asker, and answered once by its giver" {
  rule = "a request is made by its asker, and answered once by its giver"
  for_bo = Request { ..anns_request(none), asker_id: "b", giver_id: "a", reason: signed_by("bo") }
  expect broken("bo", db => db.requests.put("new", for_bo)) is none
  expect broken("ann", db => db.requests.put("new", for_bo)) == rule
  expect broken("ann", db => db.requests.put("new", anns_request(:declined))) == rule
  expect broken("ann", db => db.requests.put("open", anns_request(:declined))) == rule
  expect broken("bo", db => db.requests.put("open", anns_request(:withdrawn))) == rule
  expect broken("ann", db => db.requests.put("declined", anns_request(:withdrawn))) == rule
  expect broken(each("ann", "bo", "chief"), db => db.requests.remove("declined")) == rule
}

test "every line that moves is on record" {
  expect broken("bo", db => force_move(edit db, 1)) == "every line that moves is on record"
}

test "a request or an answer says who made it, and when" {
  rule = "a request or an answer says who made it, and when"
  remark = each(signed_by("ann"), signed_by("bo", at: Moment.epoch() + 1s))
  asked = Request { asker_id: "b", giver_id: "a", lines: 1, reason: remark }
  answered = Request { ..anns_request(none), answer: Answer { verdict: :declined, remark } }
  expect broken("bo", db => db.requests.put("new", asked)) == rule
  expect broken("bo", db => db.requests.put("open", answered)) == rule
}

const unrecorded = "every handover and revision is on record"
const untrue = "an amendment is true, and stays on record"

// The chief gives Ann's stretch this editor and these entries, and records these amendments.
fn broken_by_amending(editor_id: Str, entries: Entries, amendments: [Amendment]) -> Text? {
  broken("chief", db => {
    _ = db.stretches.update("a", it => { it = Stretch { ..it, editor_id, entries } })
    for i, amendment in amendments { db.amendments.put(("a", "new {i}"), amendment) }
  })
}

test "every handover and revision is on record, once" {
  (handover, revision) = (by_chief(:editor("ann", "cy")), by_chief(:entries(300, 310)))
  expect broken_by_amending("cy", 300, [handover]) is none
  expect broken_by_amending("ann", 310, [revision]) is none
  expect broken_by_amending("cy", 310, [handover, revision]) is none

  expect broken_by_amending("cy", 300, []) == unrecorded
  expect broken_by_amending("ann", 310, []) == unrecorded
  expect broken_by_amending("cy", 310, [revision]) == unrecorded
  expect broken_by_amending("cy", 310, [revision, revision]) == unrecorded
  expect broken_by_amending("cy", each(300, 310), [handover, handover]) == unrecorded
}

test "an amendment says what happened, who did it and when" {
  handover = by_chief(:editor("ann", "cy"))
  for lie in [
    by_chief(:editor("bo", "cy")),
    by_chief(:editor("ann", "bo")),
    by_chief(:entries(300, 300)),
    Amendment { ..handover, chief_id: "ann" },
    Amendment { ..handover, at: Moment.epoch() + 1s },
  ] {
    expect broken_by_amending("cy", 300, [lie]) == untrue
  }

  for lie in [Change.entries(299, 310), :entries(300, 311), :editor("ann", "ann")] {
    expect broken_by_amending("ann", 310, [by_chief(lie)]) == untrue
  }

  expect broken("chief", db => db.amendments.put((each("a", "gone"), "2"), handover)) == untrue
}

test "an amendment stays on record" {
  expect broken("chief", db => db.amendments.remove(("a", "1"))) == untrue
  expect broken("chief", db => {
    force_entries(edit db, 310)
    db.amendments.put(("a", "1"), by_chief(:entries(300, 310)))
  }) == untrue
}

fn reversal_of(report: Report) -> Reversal {
  Report { stretch_id, month, figures, .. } = report
  Reversal { chief_id: "chief", at: Moment.epoch(), stretch_id, month, figures }
}

// The chief returns one of Ann's reports, and records these reversals of it.
fn broken_by_returning(id: Str, reversals: [Reversal]) -> Text? {
  broken("chief", db => {
    _ = db.reports.update(id, it => { it.status = :returned })
    for i, reversal in reversals { db.reversals.put((id, "{i}"), reversal) }
  })
}

const false_reversal = "the record of a reversal is true, and never changes"

test "every reversal is on record, once, and no other return is" {
  (rule, reversal) =
    ("every reversal is on record", reversal_of(empty_report("2026-12", :accepted)))
  expect broken_by_returning("accepted", [reversal]) is none
  expect broken_by_returning("accepted", []) == rule
  expect broken_by_returning("accepted", [reversal, reversal]) == rule
  expect broken_by_returning("waiting", [reversal_of(empty_report("2027-01", :waiting))])
    == false_reversal
  expect broken("chief", db => db.reversals.put((each("accepted", "gone"), "1"), reversal))
    == false_reversal
}

test "the record of a reversal is true, and never changes" {
  truth = reversal_of(empty_report("2026-12", :accepted))
  for lie in [
    Reversal { ..truth, chief_id: "ann" },
    Reversal { ..truth, at: Moment.epoch() + 1s },
    Reversal { ..truth, stretch_id: "b" },
    Reversal { ..truth, month: month("2027-01") },
    Reversal { ..truth, figures: Figures { entries: 1, lines: 0 } },
    Reversal { ..truth, figures: Figures { entries: 0, lines: 1 } },
  ] {
    expect broken_by_returning("accepted", [lie]) == false_reversal

    var before = sample()
    before.reversals.put(("accepted", "1"), lie)
    expect broken_from(before, "chief", db => db.reversals.put(("accepted", "1"), truth))
      == false_reversal
    expect broken_from(before, "chief", db => db.reversals.remove(("accepted", "1")))
      == false_reversal
  }
}

test "a stretch isn't taken from an editor who is still on the team" {
  var before = sample(), tx = change_by("chief")
  editor_id = add_member(edit tx, "ann")
  _ = before.stretches.update("a", it => { it.editor_id = editor_id })
  rule = broken_in(tx, before, db => {
    _ = db.stretches.update("a", it => { it.editor_id = "chief" })
    db.amendments.put(("a", "2"), by_chief(:editor(editor_id, "chief")))
  })

  expect rule == "a stretch isn't taken from an editor who is still on the team"
}

test "a remark belongs to its report's stretch" {
  (report_id, owner) = each(("waiting", "b"), ("withdrawn", "a"))
  expect broken("chief", db => db.remarks.put((report_id, "1"), Private(owner, signed_by("chief"))))
    == "a remark belongs to its report's stretch"
}

test "a volume's work doesn't start in the distant past" {
  expect broken_by_starting("1900-01") is none
  expect broken_by_starting("1899-12") == "a volume's work doesn't start in the distant past"
}

fn broken_by_starting(first: Str) -> Text? {
  terms = VolumeTerms { ..volume_terms(), first_month: month(first) }
  broken("chief", db => db.volumes.put("new", Volume { terms }))
}

test "a stretch only asks another so often in a month" {
  expect broken_by_asking(others: 19, at: Moment.epoch()) is none
  expect broken_by_asking(others: 20, at: Moment.epoch() - 1s) is none
  expect broken_by_asking(others: 20, at: Moment.epoch() + each(0s, 743h))
    == "a stretch only asks another so often in a month"
}

// Bo asks Ann for a line as 1970 begins, and has made some other requests of her at one time.
fn broken_by_asking(others: Int, at: Moment) -> Text? {
  request = Request { asker_id: "b", giver_id: "a", lines: 1, reason: signed_by("bo") }
  answer = Answer { verdict: :declined, remark: signed_by("ann") }
  var before = sample()
  for i in 0..others {
    before.requests.put("{i}", Request { ..request, reason: signed_by("bo", at), answer })
  }

  broken_from(before, "bo", db => db.requests.put("new", request))
}

test "an editor only adds so many notes to a report" {
  expect broken_by_remarking("ann", 20) is none
  expect broken_by_remarking("chief", 21) is none
  expect broken_by_remarking("ann", 21) == "an editor only adds so many notes to a report"
}

fn broken_by_remarking(user_id: Str, count: Int) -> Text? {
  broken(user_id, db => {
    for i in 0..count {
      db.remarks.put(("waiting", "{i}"), Private("a", signed_by(user_id)))
    }
  })
}

// ## Proposals

// The chief proposes that someone take over Ann's stretch.
fn proposal_to(successor_id: Str) -> Proposal {
  (span, at) = (Span { first: "a", last: "a" }, Moment.epoch())
  Proposal { stretch_id: "a", span, chief_id: "chief", at, editor_id: "ann", successor_id }
}

fn closed(
  proposal: Proposal,
  outcome: Outcome,
  user_id: Str,
  at: Moment = Moment.epoch(),
) -> Proposal {
  Proposal { ..proposal, closing: Closing { id: "part", outcome, user_id, at } }
}

// As `broken`, while the proposal "p" is open. Its successor is a member, unless `has_left`.
fn broken_while_proposed(
  user_id: Str,
  has_left: Bool = false,
  split: Split? = none,
  start: State = sample(),
  make_edit: fn(edit State, Proposal),
) -> Text? {
  var before = copy start, tx = change_by(user_id)
  dee = add_member(edit tx, "dee")
  proposal = Proposal { ..proposal_to(if has_left { "gone" } else { dee }), split }
  before.proposals.put("p", proposal)
  broken_in(tx, before, db => make_edit(edit db, proposal))
}

fn force_pass(edit db: State, proposal: Proposal, user_id: Str = "ann") {
  db.proposals.put("p", closed(proposal, :agreed, user_id))
  _ = db.stretches.update("a", it => { it.editor_id = proposal.successor_id })
}

test "only a chief makes a proposal, and it's true" {
  (rule, truth) = ("only a chief makes a proposal, and it's true", proposal_to("bo"))
  expect broken("chief", db => db.proposals.put("p", truth)) is none
  expect broken("ann", db => db.proposals.put("p", Proposal { ..truth, chief_id: "ann" })) == rule
  for lie in [
    Proposal { ..truth, chief_id: "ann" },
    Proposal { ..truth, at: Moment.epoch() + 1s },
    Proposal { ..truth, editor_id: "cy" },
    Proposal { ..truth, span: Span { first: "a", last: "b" } },
    Proposal { ..truth, stretch_id: "gone" },
    closed(truth, :agreed, "ann"),
  ] {
    expect broken("chief", db => db.proposals.put("p", lie)) == rule
  }
}

const closed_once = "a proposal is closed once, and only its editor answers it"

fn broken_by_closing(user_id: Str, outcome: Outcome) -> Text? {
  broken_while_proposed(user_id, (db, it) => db.proposals.put("p", closed(it, outcome, user_id)))
}

test "only its editor answers a proposal, and only a chief withdraws it" {
  expect broken_by_closing("ann", :declined) is none
  expect broken_by_closing("chief", :withdrawn) is none
  expect broken_by_closing(each("bo", "chief"), each(:agreed, :declined, :ended)) == closed_once
  expect broken_by_closing("ann", :withdrawn) == closed_once
  expect broken_while_proposed("chief", (db, it) => force_pass(edit db, it)) == closed_once
}

test "a proposal's terms and its answer never change" {
  expect broken_while_proposed("ann", (db, it) => match each(0..4) {
    0 => db.proposals.remove("p")
    1 => db.proposals.put("p", Proposal { ..it, successor_id: "bo" })
    2 => force_pass(edit db, Proposal { ..it, successor_id: "bo" })
    else => db.proposals.put("p", closed(it, :declined, "ann", at: Moment.epoch() + 1s))
  }) == closed_once

  var before = sample()
  before.proposals.put("p", closed(proposal_to("bo"), :agreed, "ann"))
  expect broken_from(before, "chief", db => db.proposals.remove("p")) == closed_once
  expect broken_from(before, "ann", db => {
    db.proposals.put("p", closed(proposal_to("bo"), :declined, "ann"))
  }) == closed_once
}

test "a proposal ends when its stretch changes hands" {
  is_ended = each(true, false)
  rule = broken_while_proposed("chief", (db, proposal) => {
    _ = db.stretches.update("a", it => { it.editor_id = "bo" })
    db.amendments.put(("a", "2"), by_chief(:editor("ann", "bo")))
    if is_ended { db.proposals.put("p", closed(proposal, :ended, "chief")) }
  })

  expect if is_ended {
    rule is none
  } else {
    rule == "a proposal ends when its stretch changes hands"
  }
}

const inexact = "an agreement does exactly what was proposed"

test "an agreement passes a whole stretch to the member who was proposed, and does no more" {
  expect broken_while_proposed("ann", (db, it) => force_pass(edit db, it)) is none
  expect broken_while_proposed("ann", has_left: true, (db, it) => force_pass(edit db, it))
    == inexact
  expect broken_by_closing("ann", :agreed) == inexact
  expect broken_while_proposed("ann", (db, proposal) => {
    force_pass(edit db, proposal)
    _ = db.stretches.update("a", it => if each(true, false) {
      it.editor_id = "bo"
    } else {
      it.entries = 1
    })
  }) == inexact
}

test "an editor only passes on their stretch by agreeing to a proposal" {
  expect broken_while_proposed("ann", (db, proposal) => {
    db.proposals.put("p", closed(proposal, :declined, "ann"))
    _ = db.stretches.update("a", it => { it.editor_id = proposal.successor_id })
  }) == chiefs_set_terms
}

// ## Splits

// Ann keeps 200 of her 300 entries, so from 400 to 2,200 lines can go.
fn split_of(lines: Lines = 1_000, passed: Str = "an–a") -> Split {
  usual_split(kept: "a–am", passed: passed, entries: 100, lines: lines)
}

// Agrees to the proposal and makes the stretch "part", with none of the mutation's checks.
fn force_split(edit db: State, proposal: Proposal) {
  Split { kept, passed, entries, lines } = proposal.split else panic("it's for a split")
  db.proposals.put("p", closed(proposal, :agreed, "ann"))
  _ = db.stretches.update("a", it => {
    it = Stretch { ..it, span: kept, entries: it.entries - entries, passed: lines }
  })

  db.stretches.put("part", Stretch {
    volume_id: "v",
    span: passed,
    editor_id: proposal.successor_id,
    entries,
    allotted: lines,
    origin: Origin { stretch_id: "a", month: month("1970-01") },
  })
}

fn broken_by_splitting(split: Split, start: State = sample()) -> Text? {
  broken_while_proposed("ann", split: split, start: start, (db, it) => force_split(edit db, it))
}

// Ann agrees to a split, and the same change goes on to edit the part that stays and the new one.
fn broken_by_tampering(tamper: fn(edit Stretch, edit Stretch)) -> Text? {
  broken_while_proposed("ann", split: split_of(), (db, proposal) => {
    force_split(edit db, proposal)
    var kept = db.stretches.get("a") else panic("it's there")
    var part = db.stretches.get("part") else panic("it's there")
    tamper(edit kept, edit part)
    db.stretches.put("a", kept)
    db.stretches.put("part", part)
  })
}

test "a split makes and loses nothing, and leaves both parts enough" {
  rule = "a split makes and loses nothing, and leaves both parts enough"
  expect broken_by_splitting(split_of(each(400, 2_200))) is none
  expect broken_by_splitting(split_of(each(399, 2_201))) == rule
  expect broken_by_splitting(split_of(passed: "c")) == rule
  expect broken_by_tampering((_, part) => { part.entries += 1 }) == rule
  expect broken_by_tampering((kept, _) => { kept.passed += 1 }) == rule
}

test "a split is on exactly the terms that were agreed" {
  expect broken_by_tampering((kept, part) => match each(0..7) {
    0 => kept.span.last = "al"
    1 => part.span.first = "ao"
    2 => kept.editor_id = "bo"
    3 => part.editor_id = "bo"
    4 => part.origin = Origin { stretch_id: "a", month: month("1970-02") }
    5 => {
      kept.entries -= 1
      part.entries += 1
    }
    else => {
      kept.passed += 1
      part.allotted += 1
    }
  }) == inexact
}

test "nobody splits a stretch without an agreement, or makes two parts by one" {
  user_id = each("ann", "chief")
  expect broken_while_proposed(user_id, split: split_of(), (db, proposal) => {
    force_split(edit db, proposal)
    db.proposals.put("p", proposal)
  })
    == if user_id == "ann" {
      chiefs_set_terms
    } else {
      "an open volume's stretches keep what they were allotted"
    }

  expect broken_while_proposed("ann", split: split_of(), (db, proposal) => {
    force_split(edit db, proposal)
    db.stretches.put("another", db.stretches.get("part") else panic("it's there"))
  }) == chiefs_set_terms
}

test "a split gives lines, so it waits for a report that's due or after a stretch is taken" {
  var late = sample(), taken = sample()
  _ = late.volumes.update("v", it => { it.terms.first_month = month("1969-12") })
  taken.amendments.put(("a", "2"), handed("cy", "ann"))
  expect broken_by_splitting(split_of(), start: late)
    == "no stretch gives lines while last month's report is due"
  expect broken_by_splitting(split_of(), start: taken)
    == "for 30 days after a stretch is taken from its editor, only they give its lines"
}

test "a part has no report from before its split, and that month never changes" {
  var before = sample()
  origin = Origin { stretch_id: "b", month: month("2026-11") }
  _ = before.stretches.update("a", it => { it.origin = origin })
  expect broken_from(before, "ann", db => db.reports.put("new", empty_report("2026-11", :waiting)))
    is none
  expect broken_from(before, "ann", db => db.reports.put("new", empty_report("2026-10", :waiting)))
    == "no report is from before its stretch's first month"
  expect broken_from(before, "chief", db => {
    _ = db.stretches.update("a", it => { it.origin = none })
  }) == "an open volume's stretches keep what they were allotted"
}

test "no word belongs to two stretches of a volume, whether it's planned or split" {
  rule = "no word belongs to two stretches of a volume"
  expect broken_by_splitting(split_of(passed: each("am–a", "an–b"))) == rule

  var plan = sample()
  _ = plan.volumes.update("v", it => { it.is_open = false })
  span = Span { first: "a", last: "Ba" }
  expect broken_from(plan, "chief", db => {
    _ = db.stretches.update("a", it => { it.span = span })
  }) == rule

  // Stretches that were saved overlapping can still be worked on.
  var overlapping = sample()
  _ = overlapping.stretches.update("a", it => { it.span = span })
  expect broken_from(overlapping, "bo", db => force_gift(edit db, 1)) is none
}

test "no stretch is given letters with an invisible character, whether it's planned or split" {
  rule = "no stretch is given letters with an invisible character"
  expect broken_by_splitting(split_of(passed: each("an\u{200b}–a", "an–az\u{ad}"))) == rule

  var plan = sample()
  _ = plan.volumes.update("v", it => { it.is_open = false })
  span = Span { first: "\u{200b}b", last: "\u{200b}b" }
  expect broken_from(plan, "chief", db => {
    _ = db.stretches.update("a", it => { it.span = span })
  }) == rule

  // A stretch that was saved with one can still be worked on.
  var saved = sample()
  _ = saved.stretches.update("b", it => { it.span = span })
  expect broken_from(saved, "bo", db => force_gift(edit db, 1)) is none
}

// ## Handing back

// Bo has given Ann 300 of the 2,000 lines that she asked for.
fn after_gift() -> State {
  var db = sample()
  force_gift(edit db, 300)
  db
}

fn handing_back(lines: Lines, editor_id: Str = "ann") -> HandBack {
  HandBack { id: "back", lines, editor_id, at: Moment.epoch() }
}

// Saves this record, or removes one, and moves lines from Ann to Bo, with none of the mutation's
// checks.
fn force_hand_back(edit db: State, record: HandBack?, moved: Int, request_id: Str = "open") {
  _ = db.requests.update(request_id, it => { it.handed_back = record })
  _ = db.stretches.update("a", it => { it.received -= moved })
  _ = db.stretches.update("b", it => { it.given -= moved })
}

fn broken_by_handing_back(record: HandBack, start: State = after_gift()) -> Text? {
  broken_from(start, "ann", db => force_hand_back(edit db, record, record.lines))
}

const handed_back_once =
  "a gift is handed back once, by its stretch's editor, and no more than was given"

test "no more is handed back than was given, even by a stretch that has gained more" {
  var start = after_gift()
  start.requests.put("another", anns_request(:given(50)))
  force_move(edit start, 50)
  expect broken_by_handing_back(handing_back(each(1, 300)), start: start) is none
  expect broken_by_handing_back(handing_back(301), start: start) == handed_back_once
  expect broken_from(start, "ann", db => {
    force_hand_back(edit db, handing_back(1), 1, request_id: "declined")
  }) == handed_back_once
}

test "only the editor of the stretch that received a gift hands it back" {
  user_id = each("bo", "chief")
  record = handing_back(1, editor_id: user_id)
  expect broken_from(after_gift(), user_id, db => force_hand_back(edit db, record, 1))
    == "lines move only with the giving editor's consent"
  expect broken_from(after_gift(), user_id, db => force_hand_back(edit db, record, 0))
    == handed_back_once
}

test "a gift isn't handed back twice, and the record is never edited or removed" {
  var start = after_gift()
  force_hand_back(edit start, handing_back(120), 120)
  (record, moved) = each(
    (some(handing_back(121)), 1),
    (some(HandBack { ..handing_back(120), id: "another" }), 0),
    (none, 0),
  )

  var after = copy start
  force_hand_back(edit after, record, moved)
  expect broken_from(start, "ann", db => { db = copy after }) == handed_back_once
  expect not records.hand_backs_are_true(start, after, "ann", Moment.epoch())
}

test "a handing back says who did it, when, and how many lines moved" {
  truth = handing_back(120)
  for lie in [HandBack { ..truth, editor_id: "bo" }, HandBack { ..truth, at: truth.at + 1s }] {
    expect broken_by_handing_back(lie) == "the record of a handing back is true, and never changes"
  }

  (record, moved) = each((some(truth), 0), (some(truth), 121), (none, 120))
  expect broken_from(after_gift(), "ann", db => force_hand_back(edit db, record, moved))
    == "every line that moves is on record"
}

test "handing back leaves the request and its answer as they were" {
  expect broken_from(after_gift(), "ann", db => {
    db.requests.put("open", match each(0..2) {
      0 => anns_request(:given(180))
      else => Request { ..anns_request(:given(300)), lines: 300 }
    })

    force_hand_back(edit db, handing_back(120), 120)
  }) == "a request is made by its asker, and answered once by its giver"
}

test "handing back gives lines, so the limits on giving apply to it" {
  var used = after_gift(), late = after_gift(), taken = after_gift()
  _ = used.stretches.update("a", it => { it.pending.lines = 2_000 })
  _ = late.volumes.update("v", it => { it.terms.first_month = month("1969-12") })
  taken.amendments.put(("a", "2"), handed("cy", "ann"))
  expect broken_by_handing_back(handing_back(100), start: used) is none
  expect broken_by_handing_back(handing_back(101), start: used)
    == "nobody gives away lines that are used or reserved"
  expect broken_by_handing_back(handing_back(1), start: late)
    == "no stretch gives lines while last month's report is due"
  expect broken_by_handing_back(handing_back(1), start: taken)
    == "for 30 days after a stretch is taken from its editor, only they give its lines"
}
