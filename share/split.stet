// Splitting a stretch in two: which terms are allowed, and what each part is left with.
import ./alphabet { Span }
import ./room { Room, Tally }
import ./terms { Entries, Lines }
import ./wording

// `entries` and `lines` go with the letters that are `passed`.
pub data Split { kept: Span, passed: Span, entries: Entries, lines: Lines }

// Why a stretch with these letters can't be split so, or none if it can.
pub fn letters_fault(whole: Span, kept: Span, passed: Span) -> Text? {
  claim (result is none)
    == (not kept.has_invisible()
      and not passed.has_invisible()
      and not kept.is_backward()
      and not passed.is_backward()
      and whole.contains(kept)
      and whole.contains(passed)
      and not kept.overlaps(passed))

  if (kept.invisible_fault() else passed.invisible_fault()) is some(fault) { return fault }
  for part in [kept, passed] {
    if part.backward_fault() is some(fault) { return fault }
    if not whole.contains(part) { return "{part.label()} isn't within {whole.label()}." }
  }

  if kept.overlaps(passed) { "{passed.label()} overlaps {kept.label()}." } else { none }
}

// Why this many entries can't go, with any number of lines, or none if they can.
pub fn entries_fault(room: Room, entries: Entries) -> Text? {
  if entries > room.unreported_entries() {
    return "Only unreported entries can go, and the stretch has {room.unreported_entries().with_commas()}."
  }

  if entries == room.entries { return "At least one entry has to stay." }
  if most_lines(room, entries) < fewest_lines(room, entries) {
    return "The stretch has too few lines left to reserve the minimum for both parts."
  }

  none
}

// Why these entries and lines can't go, or none if they can.
pub fn size_fault(room: Room, entries: Entries, lines: Lines) -> Text? {
  // The rules would all hold if every split were refused, so this claims exactly when one is.
  spec used = room.accepted.lines + room.pending.lines
  spec reserved = (room.entries - entries - room.accepted.entries) * room.minimum
  claim (result is none)
    == (room.entries - entries >= max(1, room.accepted.entries + room.pending.entries)
      and lines >= entries * room.minimum
      and room.allowance - lines >= used + reserved)

  if entries_fault(room, entries) is some(fault) { return fault }
  (fewest, most) = (fewest_lines(room, entries), most_lines(room, entries))
  if fewest <= lines <= most { return none }
  "From {fewest.with_commas()} to {wording.lines(most)} can go with {wording.entries(entries)}."
}

fn unused(room: Room) -> Int { room.lines_left() - room.pending.lines }

pub fn fewest_lines(room: Room, entries: Entries) -> Int { entries * room.minimum }

pub fn most_lines(room: Room, entries: Entries) -> Int {
  unused(room) - (room.entries_left() - entries) * room.minimum
}

// The entries' share of the unused lines, or none if they can't go. It's held to `most_lines`,
// which can be less, since an entry that's reported keeps its minimum until it's accepted.
pub fn suggested_lines(room: Room, entries: Entries) -> Int? {
  spec lines = room.allowance - room.accepted.lines - room.pending.lines
  spec among = room.entries - room.accepted.entries - room.pending.entries
  claim (result is none) == (entries_fault(room, entries) is not none)
  claim if result is some(share) {
    share * among <= lines * entries
      and (lines * entries < (share + 1) * among or share == most_lines(room, entries))
  }

  // A chief who takes the suggestion is never refused for it.
  claim if result is some(share) {
    fewest_lines(room, entries) <= share <= most_lines(room, entries)
  }

  if entries_fault(room, entries) is not none { return none }
  prove lines >= among * room.minimum
  prove lines * entries >= among * fewest_lines(room, entries)
  min(unused(room) * entries / room.unreported_entries(), most_lines(room, entries))
}

// The part that stays and the part that goes, or none if the split isn't allowed.
pub fn split_rooms(room: Room, entries: Entries, lines: Lines) -> (Room, Room)? {
  claim (result is none) == (size_fault(room, entries, lines) is not none)
  claim if result is some((kept, passed)) {
    (passed.entries == entries and kept.entries + passed.entries == room.entries)
      and (passed.allowance == lines and kept.allowance + passed.allowance == room.allowance)
      and (passed.accepted == Tally {} and kept.accepted == room.accepted)
  }

  if size_fault(room, entries, lines) is not none { return none }
  kept = Room { ..room, entries: room.entries - entries, allowance: room.allowance - lines }
  (kept, Room { entries, minimum: room.minimum, allowance: lines })
}

// The form shows these two limits, so they have to be the ones that the server applies.
pub proof fn the_range_is_what_can_go(room: Room, entries: Entries, lines: Lines) {
  require entries_fault(room, entries) is none
  claim (size_fault(room, entries, lines) is none)
    == (fewest_lines(room, entries) <= lines <= most_lines(room, entries))
}
