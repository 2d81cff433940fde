// The tests in this folder break each rule on purpose, starting from the sample here. The mutations
// never do, so nothing else would notice if a rule were weakened or removed.
import server/members
import server/saved_state
import ../../share/alphabet { Span }
import ../../share/terms { Figures, Lines }
import ../roles { Role }
import ../rows {
  Amendment, Answer, Change, Remark, Report, ReportStatus, Request, Stretch, Verdict, Volume,
}
import ../state { State, database }
import ../team { month, volume_terms }

// An open volume of 6,000 lines, in which Ann has the stretch "a" and Bo has "b". Each has 3,000
// lines, of which 1,200 are reserved.
pub fn sample() -> State {
  var db = State {}
  db.volumes.put("v", Volume { terms: volume_terms(), shared_out: 6_000, is_open: true })
  for (id, editor_id) in [("a", "ann"), ("b", "bo")] {
    span = Span { first: id, last: id }
    db.stretches.put(id, Stretch { volume_id: "v", span, editor_id, entries: 300, allotted: 3_000 })
  }

  db.reports.put("waiting", empty_report("2027-01", :waiting))
  db.reports.put("accepted", empty_report("2026-12", :accepted))
  db.requests.put("open", anns_request(none))
  db.requests.put("declined", anns_request(:declined))
  db.amendments.put(("a", "1"), by_chief(:entries(200, 300)))
  db
}

pub fn by_chief(change: Change) -> Amendment {
  Amendment { chief_id: "chief", at: Moment.epoch(), change }
}

// One of Ann's reports. It's empty so that her totals needn't change with it.
pub fn empty_report(for_month: Str, status: ReportStatus) -> Report {
  Report {
    stretch_id: "a",
    month: month(for_month),
    figures: Figures { entries: 0, lines: 0 },
    status,
  }
}

pub fn anns_request(verdict: Verdict?) -> Request {
  answer = verdict.map(it => Answer { verdict: it, remark: signed_by("bo") })
  Request { asker_id: "a", giver_id: "b", lines: 2_000, reason: signed_by("ann"), answer }
}

pub fn signed_by(author_id: Str, at: Moment = Moment.epoch()) -> Remark {
  Remark { author_id, at, text: "" }
}

// Moves lines from Bo to Ann, with none of the mutation's checks.
pub fn force_gift(edit db: State, lines: Lines) {
  db.requests.put("open", anns_request(:given(lines)))
  force_move(edit db, lines)
}

pub fn force_move(edit db: State, lines: Lines) {
  _ = db.stretches.update("a", it => { it.received += lines })
  _ = db.stretches.update("b", it => { it.given += lines })
}

// Returns the name of the rule that this person would break by this edit, if any.
pub fn broken(user_id: Str, make_edit: fn(edit State)) -> Text? {
  broken_from(sample(), user_id, make_edit)
}

pub fn broken_from(before: State, user_id: Str, make_edit: fn(edit State)) -> Text? {
  broken_in(change_by(user_id), before, make_edit)
}

// For a rule that looks at the team, whose members have to be added to the change first.
pub fn broken_in(take tx: saved_state.Tx, before: State, make_edit: fn(edit State)) -> Text? {
  var after = copy before
  make_edit(edit after)
  saved_state.run_rules(before, after, edit tx)
  tx.broken_rule.map(rule => Text("{rule.text()}"))
}

// It's made as 1970 begins, and only "chief" is a chief.
pub fn change_by(user_id: Str) -> saved_state.Tx {
  role = if user_id == "chief" { Role.chief } else { Role.editor }
  saved_state.fake_tx(user_id, Moment.epoch(), role.rank())
}

// Returns their id.
pub fn add_member(edit tx: saved_state.Tx, name: Str) -> Text {
  members.add_account(edit tx, name, members.no_password(), database).id
}
