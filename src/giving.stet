// The checks that a stretch passes before it's asked for lines, and before it gives them.
// share/giving.stet says what can stop it.
import calls
import ../share/giving { Giver, spare_fault }
import ../share/room { Room }
import ../share/terms { Lines }
import ./reports
import ./rows { Stretch, Volume }
import ./state { State }
import ./waits

fn as_giver(db: State, id: Str, stretch: Stretch, volume: Volume, now: Moment) -> Giver {
  Giver {
    span: stretch.span,
    room: stretch.room(volume),
    waits_until: waits.until(db, id, stretch.editor_id, now),
    due: reports.due(db, id, stretch, volume, now),
  }
}

pub fn check_can_be_asked(db: State, id: Str, stretch: Stretch, volume: Volume, now: Moment) {
  if as_giver(db, id, stretch, volume, now).wait_fault() is some(fault) {
    fail calls.invalid(fault)
  }
}

pub fn check_no_delay(db: State, id: Str, stretch: Stretch, volume: Volume, now: Moment) {
  if as_giver(db, id, stretch, volume, now).delay_fault() is some(fault) {
    fail calls.invalid(fault)
  }
}

// `most` is what was asked for, or for a handing back what was given, and `too_many` says so.
pub fn check_amount(room: Room, lines: Lines, most: Int, too_many: Str) {
  // The rules would all hold if every amount were refused, so this claims exactly when one passes.
  spec used = room.accepted.lines + room.pending.lines
  spec reserved = (room.entries - room.accepted.entries) * room.minimum
  claim succeeds == (lines <= most and room.allowance - lines >= used + reserved)

  if lines > most { fail calls.invalid(too_many, field: "lines") }
  if spare_fault(room, lines) is some(fault) { fail calls.invalid(fault, field: "lines") }
}
