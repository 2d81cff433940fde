// Passing on a stretch, or a part of one. A chief proposes it, and its editor agrees or declines. A
// proposal holds nothing back, so its terms are checked again on agreement. They're never edited,
// so an answer needs only its id.
import calls
import time
import server/backend { Now, Staff, Tx, User }
import ../share/alphabet { Span }
import ../share/split { Split, letters_fault, size_fault }
import ./access
import ./account { name_of }
import ./giving
import ./people
import ./plans
import ./rows { Closing, Origin, Outcome, Proposal, Stretch, Volume }
import ./state { State }
import ./volumes { ShownStretch, shown_stretch }

// `span` is the letters that the stretch had when this was proposed.
pub data ShownProposal {
  key id: Text,
  stretch: ShownStretch,
  span: Span,
  chief: Text,
  at: Moment,
  editor: Text,
  successor: Text,
  split: Split?,
  outcome: Outcome?,
}

pub fn shown(db: State, user: User, now: Moment, id: Str, saved: Proposal) -> ShownProposal {
  ShownProposal {
    id,
    stretch: shown_stretch(db, user, now, saved.stretch_id),
    span: saved.span,
    chief: name_of(db, saved.chief_id),
    at: saved.at,
    editor: name_of(db, saved.editor_id),
    successor: name_of(db, saved.successor_id),
    split: saved.split,
    outcome: saved.closing?.outcome,
  }
}

// The stretch's open proposal, if it has one that the user may see.
export query open_for(user: User, db: State, now: Now, stretch_id: Text) -> ShownProposal? {
  (id, saved) = try access.proposal_for(db, user, stretch_id)
  shown(db, user, now, id, saved)
}

// ## The chief's side

export mutation propose(
  _: Staff,
  edit db: State,
  edit tx: Tx,
  stretch_id: Text,
  successor_id: Text,
  split: Split?,
) -> Text {
  // What's saved, and so by the rules what an agreement does, is what the chief entered.
  claim if succeeds {
    db.proposals.row(result) is some(it)
      and (it.stretch_id == stretch_id and it.successor_id == successor_id and it.split == split)
  }

  (stretch, volume) = access.stretch(db, stretch_id)
  Stretch { span, editor_id, .. } = stretch
  if db.proposals.find(it => it.open, stretch_id) is not none {
    fail calls.invalid("{span.label()} already has a proposal. Withdraw that to make another.")
  }

  people.check_can_edit(tx, successor_id)
  if split is some(terms) {
    check_split(db, stretch_id, stretch, volume, terms)
  } else if successor_id == editor_id {
    fail calls.invalid("{name_of(db, editor_id)} already edits {span.label()}.")
  }

  id = tx.new_id()
  db.proposals.insert(id, Proposal {
    stretch_id,
    span,
    chief_id: tx.user_id,
    at: tx.now,
    editor_id,
    successor_id,
    split,
  })

  id
}

export mutation withdraw(chief: Staff, edit db: State, edit tx: Tx, id: Text) {
  claim if succeeds { db.proposals.row(id)?.closing?.outcome == some(:withdrawn) }

  _ = close(edit db, edit tx, id, access.proposal_to_withdraw(db, chief, id), :withdrawn)
}

// For when a stretch is handed over, since only the editor that a proposal was put to can answer.
pub fn end(edit db: State, edit tx: Tx, stretch_id: Str) {
  (id, saved) = db.proposals.find(it => it.open, stretch_id) else return
  _ = close(edit db, edit tx, id, saved, :ended)
}

// ## The editor's side

export mutation agree(user: User, edit db: State, edit tx: Tx, id: Text) {
  claim if succeeds { db.proposals.row(id)?.closing?.outcome == some(:agreed) }

  saved = access.proposal_to_answer(db, user, id)
  Proposal { stretch_id, successor_id, .. } = saved
  (stretch, volume) = access.stretch(db, stretch_id)
  if stretch.span != saved.span {
    panic("a stretch keeps its letters while a proposal is open")
  }

  if not people.can_edit(tx, successor_id) {
    fail calls.invalid("{name_of(db, successor_id)} is no longer on the team.")
  }

  // The rules find the proposal by its stretch.
  prove db.proposals.find(it => it.open, stretch_id) is some((found, _)) and found == id
  if saved.split is some(split) {
    giving.check_no_delay(db, stretch_id, stretch, volume, tx.now)
    check_split(db, stretch_id, stretch, volume, split)
    closing = close(edit db, edit tx, id, saved, :agreed)
    origin = Origin { stretch_id, month: time.date(tx.now).year_month() }
    db.stretches.put(stretch_id, kept_part(stretch, split))
    db.stretches.insert(closing.id, passed_part(split, stretch.volume_id, successor_id, origin))
  } else {
    _ = close(edit db, edit tx, id, saved, :agreed)
    db.stretches.put(stretch_id, Stretch { ..stretch, editor_id: successor_id })
  }
}

export mutation decline(user: User, edit db: State, edit tx: Tx, id: Text) {
  // The rules take any act of the editor's for consent, so they alone would let this agree.
  claim if succeeds { db.proposals.row(id)?.closing?.outcome == some(:declined) }

  _ = close(edit db, edit tx, id, access.proposal_to_answer(db, user, id), :declined)
}

fn close(edit db: State, edit tx: Tx, id: Str, saved: Proposal, outcome: Outcome) -> Closing {
  closing = Closing { id: tx.new_id(), outcome, user_id: tx.user_id, at: tx.now }
  db.proposals.put(id, Proposal { ..saved, closing })
  closing
}

// ## Splits

fn check_split(db: State, id: Str, whole: Stretch, volume: Volume, split: Split) {
  spec used = whole.accepted.lines + whole.pending.lines
  spec reserved = (whole.entries - split.entries - whole.accepted.entries) * volume.terms.minimum
  claim if succeeds { whole.allowance() - split.lines >= used + reserved }
  claim if succeeds { split.lines >= split.entries * volume.terms.minimum }
  claim if succeeds {
    whole.span.contains(split.kept) and whole.span.contains(split.passed)
  }

  claim if succeeds {
    not split.kept.overlaps(split.passed) and not split.passed.overlaps(split.kept)
  }

  claim if succeeds {
    not split.kept.has_invisible() and not split.passed.has_invisible()
  }

  Split { kept, passed, entries, lines } = split
  if letters_fault(whole.span, kept, passed) is some(fault) { fail calls.invalid(fault) }
  if size_fault(whole.room(volume), entries, lines) is some(fault) { fail calls.invalid(fault) }

  // The old letters could overlap another stretch's if an earlier release saved them.
  plans.check_no_overlap(db, whole.volume_id, id, kept)
  plans.check_no_overlap(db, whole.volume_id, id, passed)
}

fn kept_part(whole: Stretch, split: Split) -> Stretch {
  Stretch {
    ..whole,
    span: split.kept,
    entries: whole.entries - split.entries,
    passed: whole.passed + split.lines,
  }
}

fn passed_part(split: Split, volume_id: Str, editor_id: Str, origin: Origin) -> Stretch {
  Split { passed, entries, lines, .. } = split
  Stretch { volume_id, span: passed, editor_id, entries, allotted: lines, origin }
}
