// Planning a volume. A chief can change anything in a plan, until they open it to the editors.
import calls { Edit, Seen }
import time { YearMonth }
import server/backend { Staff, Tx }
import ../share/alphabet { Span }
import ../share/terms { StretchTerms, VolumeTerms }
import ./access
import ./people
import ./rules/quotas { earliest_year }
import ./rows { Stretch, Volume }
import ./state { State }

pub data PlannedStretch { key id: Text, terms: StretchTerms }

// The stretches are in alphabetical order.
pub data Plan { id: Text, terms: VolumeTerms, stretches: List<PlannedStretch> }

fn terms_of(stretch: Stretch) -> StretchTerms {
  Stretch { span, editor_id, entries, allotted, .. } = stretch
  StretchTerms { span, editor_id, entries, lines: allotted }
}

export query get(chief: Staff, db: State, id: Text) -> Plan {
  stretches = db.stretches
    .all_with_key(it => it.volume, id)
    .map(row => PlannedStretch { id: row.key(), terms: terms_of(row.value()) })
    .sorted_by(it => it.terms.span.sort_key())

  Plan { id, terms: access.plan(db, chief, id).terms, stretches }
}

export mutation add(_: Staff, edit db: State, edit tx: Tx, terms: VolumeTerms) -> Text {
  check_first_month(terms.first_month)
  id = tx.new_id()
  db.volumes.insert(id, Volume { terms })
  id
}

export mutation change(
  chief: Staff,
  edit db: State,
  id: Text,
  terms: Edit<VolumeTerms>,
) -> VolumeTerms {
  var volume = access.plan(db, chief, id)
  volume.terms = terms.over(volume.terms)
  check_first_month(volume.terms.first_month)
  db.volumes.put(id, volume)
  volume.terms
}

// A browser's month field takes 27 for the year 0027.
pub fn check_first_month(month: YearMonth) {
  if month.year < earliest_year {
    fail calls.invalid("Enter the year in full, from {earliest_year} on.")
  }
}

export mutation delete(chief: Staff, edit db: State, id: Text) {
  if access.plan(db, chief, id).shared_out != 0 {
    fail calls.invalid("Remove this plan's stretches before you delete it.")
  }

  db.volumes.remove(id)
}

export mutation open(chief: Staff, edit db: State, seen: Seen<Plan>) {
  plan = get(chief, db, seen.value.id)
  seen.check_unchanged(plan)
  volume = access.plan(db, chief, plan.id)
  VolumeTerms { total, minimum, .. } = volume.terms
  if volume.shared_out != total {
    fail calls.invalid(
      "The allowances add up to {volume.shared_out.with_commas()} lines, but the volume has {total.with_commas()}."
    )
  }

  stretches = db.stretches.all_with_key(it => it.volume, plan.id).values()
  too_tight = stretches.filter(it => it.allotted < it.entries * minimum)
  if too_tight.min_by(it => it.span.sort_key()) is some(tight) {
    fail calls.invalid(
      "{tight.span.label()} has too few lines to reserve {minimum} for each entry."
    )
  }

  db.volumes.put(plan.id, Volume { ..volume, is_open: true })
}

// ## A plan's stretches

export mutation add_stretch(
  chief: Staff,
  edit db: State,
  edit tx: Tx,
  volume_id: Text,
  terms: StretchTerms,
) -> Text {
  _ = access.plan(db, chief, volume_id)
  id = tx.new_id()
  db.stretches.insert(id, checked_stretch(db, tx, volume_id, id, terms))
  share_out(edit db, volume_id, terms.lines)
  id
}

export mutation change_stretch(
  chief: Staff,
  edit db: State,
  edit tx: Tx,
  id: Text,
  edited: Edit<StretchTerms>,
) -> StretchTerms {
  saved = access.planned_stretch(db, chief, id)
  terms = edited.over(terms_of(saved))
  db.stretches.put(id, checked_stretch(db, tx, saved.volume_id, id, terms))
  share_out(edit db, saved.volume_id, terms.lines - saved.allowance())
  terms
}

export mutation remove_stretch(chief: Staff, edit db: State, seen: Seen<PlannedStretch>) {
  id = seen.value.id
  saved = access.planned_stretch(db, chief, id)
  seen.check_unchanged(PlannedStretch { id, terms: terms_of(saved) })
  db.stretches.remove(id)
  share_out(edit db, saved.volume_id, -saved.allowance())
}

fn checked_stretch(db: State, tx: Tx, volume_id: Str, id: Str, terms: StretchTerms) -> Stretch {
  StretchTerms { span, editor_id, entries, lines } = terms
  people.check_can_edit(tx, editor_id)

  // Letters that an earlier release saved can stay while the other terms change.
  is_new = db.stretches.get(id)?.span != span
  if is_new and span.invisible_fault() is some(fault) { fail calls.invalid(fault) }
  if span.backward_fault() is some(fault) { fail calls.invalid(fault) }
  check_no_overlap(db, volume_id, id, span)
  Stretch { volume_id, span, editor_id, entries, allotted: lines }
}

pub fn check_no_overlap(db: State, volume_id: Str, id: Str, span: Span) {
  claim if succeeds {
    every other_id, other in db.stretches.contents() {
      other_id == id or other.volume_id != volume_id or not other.span.overlaps(span)
    }
  }

  stretches = db.stretches.all_with_key(it => it.volume, volume_id).to_list()
  overlapped = stretches.filter(((other_id, it)) => other_id != id and it.span.overlaps(span))
  if overlapped.min_by(((_, it)) => it.span.sort_key()) is some((_, other)) {
    fail calls.invalid("{span.label()} overlaps {other.span.label()}.")
  }
}

fn share_out(edit db: State, volume_id: Str, lines: Int) {
  _ = db.volumes.update(volume_id, volume => { volume.shared_out += lines })
}
