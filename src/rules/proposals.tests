import ../../share/alphabet { Span }
import ../rows { Outcome }
import ./sample { add_member, broken, broken_from, broken_in, by_chief, change_by, sample }
import ./volumes { chiefs_set_terms }

test "a stretch isn't taken from an editor who is still on the team" {
  var before = sample(), tx = change_by("chief")
  editor_id = add_member(edit tx, "ann")
  _ = before.stretches.update("a", it => { it.editor_id = editor_id })
  rule = broken_in(tx, before, db => {
    _ = db.stretches.update("a", it => { it.editor_id = "chief" })
    db.amendments.put(("a", "2"), by_chief(:editor(editor_id, "chief")))
  })

  expect rule == "a stretch isn't taken from an editor who is still on the team"
}

// The chief proposes that someone take over Ann's stretch.
fn proposal_to(successor_id: Str) -> Proposal {
  (span, at) = (Span { first: "a", last: "a" }, Moment.epoch())
  Proposal { stretch_id: "a", span, chief_id: "chief", at, editor_id: "ann", successor_id }
}

pub fn closed(
  proposal: Proposal,
  outcome: Outcome,
  user_id: Str,
  at: Moment = Moment.epoch(),
) -> Proposal {
  Proposal { ..proposal, closing: Closing { id: "part", outcome, user_id, at } }
}

// As `broken`, while the proposal "p" is open. Its successor is a member, unless `has_left`.
pub fn broken_while_proposed(
  user_id: Str,
  has_left: Bool = false,
  split: Split? = none,
  start: State = sample(),
  make_edit: fn(edit State, Proposal),
) -> Text? {
  var before = copy start, tx = change_by(user_id)
  dee = add_member(edit tx, "dee")
  proposal = Proposal { ..proposal_to(if has_left { "gone" } else { dee }), split }
  before.proposals.put("p", proposal)
  broken_in(tx, before, db => make_edit(edit db, proposal))
}

fn force_pass(edit db: State, proposal: Proposal, user_id: Str = "ann") {
  db.proposals.put("p", closed(proposal, :agreed, user_id))
  _ = db.stretches.update("a", it => { it.editor_id = proposal.successor_id })
}

test "only a chief makes a proposal, and it's true" {
  (rule, truth) = ("only a chief makes a proposal, and it's true", proposal_to("bo"))
  expect broken("chief", db => db.proposals.put("p", truth)) is none
  expect broken("ann", db => db.proposals.put("p", Proposal { ..truth, chief_id: "ann" })) == rule
  for lie in [
    Proposal { ..truth, chief_id: "ann" },
    Proposal { ..truth, at: Moment.epoch() + 1s },
    Proposal { ..truth, editor_id: "cy" },
    Proposal { ..truth, span: Span { first: "a", last: "b" } },
    Proposal { ..truth, stretch_id: "gone" },
    closed(truth, :agreed, "ann"),
  ] {
    expect broken("chief", db => db.proposals.put("p", lie)) == rule
  }
}

const closed_once = "a proposal is closed once, and only its editor answers it"

fn broken_by_closing(user_id: Str, outcome: Outcome) -> Text? {
  broken_while_proposed(user_id, (db, it) => db.proposals.put("p", closed(it, outcome, user_id)))
}

test "only its editor answers a proposal, and only a chief withdraws it" {
  expect broken_by_closing("ann", :declined) is none
  expect broken_by_closing("chief", :withdrawn) is none
  expect broken_by_closing(each("bo", "chief"), each(:agreed, :declined, :ended)) == closed_once
  expect broken_by_closing("ann", :withdrawn) == closed_once
  expect broken_while_proposed("chief", (db, it) => force_pass(edit db, it)) == closed_once
}

test "a proposal's terms and its answer never change" {
  expect broken_while_proposed("ann", (db, it) => match each(0..4) {
    0 => db.proposals.remove("p")
    1 => db.proposals.put("p", Proposal { ..it, successor_id: "bo" })
    2 => force_pass(edit db, Proposal { ..it, successor_id: "bo" })
    else => db.proposals.put("p", closed(it, :declined, "ann", at: Moment.epoch() + 1s))
  }) == closed_once

  var before = sample()
  before.proposals.put("p", closed(proposal_to("bo"), :agreed, "ann"))
  expect broken_from(before, "chief", db => db.proposals.remove("p")) == closed_once
  expect broken_from(before, "ann", db => {
    db.proposals.put("p", closed(proposal_to("bo"), :declined, "ann"))
  }) == closed_once
}

test "a proposal ends when its stretch changes hands" {
  is_ended = each(true, false)
  rule = broken_while_proposed("chief", (db, proposal) => {
    _ = db.stretches.update("a", it => { it.editor_id = "bo" })
    db.amendments.put(("a", "2"), by_chief(:editor("ann", "bo")))
    if is_ended { db.proposals.put("p", closed(proposal, :ended, "chief")) }
  })

  expect if is_ended {
    rule is none
  } else {
    rule == "a proposal ends when its stretch changes hands"
  }
}

pub const inexact = "an agreement does exactly what was proposed"

test "an agreement passes a whole stretch to the member who was proposed, and does no more" {
  expect broken_while_proposed("ann", (db, it) => force_pass(edit db, it)) is none
  expect broken_while_proposed("ann", has_left: true, (db, it) => force_pass(edit db, it))
    == inexact
  expect broken_by_closing("ann", :agreed) == inexact
  expect broken_while_proposed("ann", (db, proposal) => {
    force_pass(edit db, proposal)
    _ = db.stretches.update("a", it => if each(true, false) {
      it.editor_id = "bo"
    } else {
      it.entries = 1
    })
  }) == inexact
}

test "an editor only passes on their stretch by agreeing to a proposal" {
  expect broken_while_proposed("ann", (db, proposal) => {
    db.proposals.put("p", closed(proposal, :declined, "ann"))
    _ = db.stretches.update("a", it => { it.editor_id = proposal.successor_id })
  }) == chiefs_set_terms
}
