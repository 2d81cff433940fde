// One stretch of an open volume, and the two things that a chief can still change about it.
import calls { Seen }
import server/backend { Now, Staff, Tx, User }
import ../share/room { Room }
import ../share/terms { Entries }
import ../share/wording
import ./access
import ./account
import ./people
import ./proposals
import ./rows { Amendment, Change, Stretch }
import ./state { State }
import ./volumes { ShownStretch, ShownVolume }

pub data StretchInVolume {
  stretch: ShownStretch,
  volume: ShownVolume,
  is_part: Bool,  // Its allotment was passed to it in a split.
  given: Int,     // less what was handed back to it
  received: Int,  // less what it handed back
  passed: Int,    // to the parts that were split from it
}

export query get(user: User, db: State, now: Now, id: Text) -> StretchInVolume {
  // These are the figures of the stretch's account, and they add up to its allowance.
  claim if succeeds {
    db.stretches.row(id) is some(row)
      and (result.given == row.given and result.received == row.received)
      and (result.passed == row.passed and result.stretch.allotted == row.allotted)
  }

  claim if succeeds {
    result.stretch.allotted - result.given + result.received - result.passed
      == result.stretch.room.allowance
  }

  (saved, _) = access.stretch(db, id)
  StretchInVolume {
    stretch: volumes.shown_stretch(db, user, now, id),
    volume: volumes.get(user, db, now, saved.volume_id),
    is_part: saved.origin is not none,
    given: saved.given,
    received: saved.received,
    passed: saved.passed,
  }
}

// Headwords are added and dropped as the work goes on. The allowance stays as it is.
export mutation revise_entries(
  _: Staff,
  edit db: State,
  edit tx: Tx,
  id: Text,
  seen: Seen<Entries>,
  entries: Entries,
) {
  (saved, volume) = access.stretch(db, id)
  seen.check_unchanged(saved.entries)
  if entries == saved.entries { return }

  check_entries(saved.room(volume), entries)
  db.stretches.put(id, Stretch { ..saved, entries })
  record(edit db, edit tx, id, :entries(saved.entries, entries))
}

// The rules would all hold if every revision were refused, so this claims exactly when one is
// allowed.
fn check_entries(room: Room, entries: Entries) {
  spec needed =
    room.accepted.lines + room.pending.lines + (entries - room.accepted.entries) * room.minimum
  claim succeeds
    == (entries >= room.accepted.entries + room.pending.entries
      and (entries <= room.entries or needed <= room.allowance))

  reported = room.reported_entries()
  if entries < reported {
    fail calls.invalid(
      "Its editor has already reported {wording.entries(reported)}.",
      field: "entries",
    )
  }

  most = room.entries + room.spare() / room.minimum
  if entries > most {
    fail calls.invalid(
      "It only has the lines to reserve the minimum for {wording.entries(most)}.",
      field: "entries",
    )
  }
}

// The stretch goes to its new editor with all of its lines, reports and requests.
export mutation hand_over(_: Staff, edit db: State, edit tx: Tx, id: Text, editor_id: Text) {
  (saved, _) = access.stretch(db, id)
  people.check_can_edit(tx, editor_id)
  if editor_id == saved.editor_id { return }
  if saved.editor_id != tx.user_id and people.can_edit(tx, saved.editor_id) {
    name = account.name_of(db, saved.editor_id)
    fail calls.forbidden("{name} is still on the team, so this stretch can't be taken from them.")
  }

  db.stretches.put(id, Stretch { ..saved, editor_id })
  record(edit db, edit tx, id, :editor(saved.editor_id, editor_id))
  proposals.end(edit db, edit tx, id)
}

fn record(edit db: State, edit tx: Tx, stretch_id: Str, change: Change) {
  db.amendments.insert((stretch_id, tx.new_id()), Amendment {
    chief_id: tx.user_id,
    at: tx.now,
    change,
  })
}
