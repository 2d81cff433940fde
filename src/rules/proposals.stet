// How a stretch changes hands: how a proposal is made and closed, and what an agreement does.
import time
import server/saved_state { Tx }
import ../../share/split { Split }
import ../rows { Closing, Origin, Proposal, Stretch }
import ../state { State }

// The proposal for this stretch that the change agrees to. Other rules make an exception for one,
// since those below say exactly what it does.
pub fn agreed(before: State, after: State, stretch_id: Str) -> Proposal? {
  (id, _) = try before.proposals.find(it => it.open, stretch_id)
  proposal = try after.proposals.get(id)
  if proposal.closing?.outcome is some(:agreed) { proposal } else { none }
}

// Whether the change agrees to a proposal for this stretch, or to the split that makes it.
pub fn is_changed_by_agreement(before: State, after: State, id: Str) -> Bool {
  if before.stretches.has(id) { return agreed(before, after, id) is not none }
  origin = after.stretches.get(id)?.origin else return false
  proposal = agreed(before, after, origin.stretch_id) else return false
  proposal.split is not none and proposal.closing?.id == id
}

pub fn editors_keep_their_stretches(before: State, after: State, tx: Tx) -> Bool {
  after.stretches.all_changes(before.stretches, (_, old_row, new_row) => {
    (some(was), some(became)) = (old_row, new_row) else return true
    if became.editor_id == was.editor_id or not before.is_open(was.volume_id) { return true }
    was.editor_id == tx.user_id or tx.members.get(was.editor_id)?.disabled != false
  })
}

// A proposal says truly who made it and when, and what its stretch was then.
pub fn chiefs_propose(before: State, after: State, tx: Tx, is_chief: Bool) -> Bool {
  after.proposals.all_changes(before.proposals, (_, was, became) => {
    (none, some(added)) = (was, became) else return true
    stretch = after.stretches.get(added.stretch_id) else return false
    is_chief
      and after.is_open(stretch.volume_id)
      and (added.chief_id == tx.user_id and added.at == tx.now and added.closing is none)
      and (added.span == stretch.span and added.editor_id == stretch.editor_id)
  })
}

// Its terms are never edited, and once it's closed it never changes.
pub fn proposals_are_closed_once(before: State, after: State, tx: Tx, is_chief: Bool) -> Bool {
  after.proposals.all_changes(before.proposals, (_, old_row, new_row) => {
    was = old_row else return true
    became = new_row else return false
    Closing { outcome, user_id, at, .. } = became.closing else return false
    may_close = match outcome {
      :agreed | :declined => user_id == was.editor_id
      :withdrawn => is_chief
      :ended => editor_of(after, was.stretch_id) != editor_of(before, was.stretch_id)
    }

    may_close
      and user_id == tx.user_id
      and at == tx.now
      and was == Proposal { ..became, closing: none }
  })
}

fn editor_of(db: State, stretch_id: Str) -> Text? { db.stretches.get(stretch_id)?.editor_id }

pub fn proposals_end_with_their_editors(before: State, after: State) -> Bool {
  after.stretches.all_changes(before.stretches, (id, old_row, new_row) => {
    (some(was), some(became)) = (old_row, new_row) else return true
    if became.editor_id == was.editor_id or not before.is_open(was.volume_id) { return true }
    (proposal_id, _) = before.proposals.find(it => it.open, id) else return true
    after.proposals.get(proposal_id) is some(proposal) and proposal.closing is not none
  })
}

pub fn agreements_are_carried_out(before: State, after: State, tx: Tx) -> Bool {
  after.proposals.all_changes(before.proposals, (_, _, new_row) => {
    proposal = new_row else return true
    closing = proposal.closing else return true
    if closing.outcome is not :agreed { return true }

    Proposal { stretch_id, span, editor_id, successor_id, .. } = proposal
    was = before.stretches.get(stretch_id) else return false
    became = after.stretches.get(stretch_id) else return false
    if was.span != span or was.editor_id != editor_id { return false }
    if tx.members.get(successor_id)?.disabled != false { return false }
    split = proposal.split else return became == Stretch { ..was, editor_id: successor_id }

    keeps_the_rest(was, became, split)
      and not before.stretches.has(closing.id)
      and after.stretches.get(closing.id) == Stretch {
        volume_id: was.volume_id,
        span: split.passed,
        editor_id: successor_id,
        entries: split.entries,
        allotted: split.lines,
        passed: 0,
        origin: Origin { stretch_id, month: time.date(tx.now).year_month() },
      }
  })
}

fn keeps_the_rest(was: Stretch, became: Stretch, split: Split) -> Bool {
  became.span == split.kept
    and became.entries == was.entries - split.entries
    and became.passed == was.passed + split.lines
    and was == Stretch { ..became, span: was.span, entries: was.entries, passed: was.passed }
}
