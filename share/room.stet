// The arithmetic of one stretch: how short the rest must be, where the current pace leads, and how
// many lines its editor can spare.
import ./terms { Entries, Lines }

pub data Tally { entries: Size = 0, lines: Size = 0 }

// `pending` is what's been handed in and not accepted, whether it's waiting or was returned.
pub data Room {
  entries: Entries,
  minimum: Lines,
  allowance: Int,
  accepted: Tally = Tally {},
  pending: Tally = Tally {},
} where accepted.entries + pending.entries <= entries

// The average length of an entry, in tenths of a line.
pub type Tenths = Int

pub fn Room.entries_left(self) -> Int { @entries - @accepted.entries }

// The entries that have been handed in, whether or not they're accepted.
pub fn Room.reported_entries(self) -> Int { @accepted.entries + @pending.entries }

pub fn Room.unreported_entries(self) -> Int { @entries - @reported_entries() }

// This is negative once the allowance has been overspent.
pub fn Room.lines_left(self) -> Int { @allowance - @accepted.lines }

// To the nearest tenth, or none if there are no entries.
pub fn Tally.average(self) -> Tenths? {
  claim (result is none) == (@entries == 0)

  // It's within half a tenth of the true average, and a tie goes up.
  claim if result is some(length) {
    -@entries < 2 * (length * @entries - 10 * @lines) <= @entries
  }

  if @entries == 0 { return none }
  (@lines * 20 + @entries) / (@entries * 2)
}

// How long the remaining entries may be, or none if they're all written.
pub fn Room.average_left(self) -> Tenths? {
  spec unwritten = @entries - @accepted.entries
  claim (result is none) == (unwritten == 0)

  // An editor who keeps to it fits, and a tenth of a line more would be too long.
  claim if result is some(length) and @accepted.lines <= @allowance {
    10 * @accepted.lines + unwritten * length <= 10 * @allowance
      and 10 * @accepted.lines + unwritten * (length + 1) > 10 * @allowance
  }

  claim if result is some(length) and @accepted.lines > @allowance { length == 0 }

  longest_average(@lines_left(), @entries_left())
}

pub fn longest_average(lines: Int, entries: Int) -> Tenths? {
  if entries == 0 { none } else { max(0, lines) * 10 / entries }
}

// The stretch's final length if the rest is written like what's been accepted, rounded up. Until
// there's a pace to go by, it's taken to fill its allowance.
pub fn Room.projected(self) -> Int {
  claim result >= @accepted.lines

  if @accepted.entries == 0 { return max(@allowance, @accepted.lines) }
  (@accepted.lines * @entries + @accepted.entries - 1) / @accepted.entries
}

// This is negative if the stretch is heading to finish with lines left over.
pub fn Room.overrun(self) -> Int {
  // It's the fewest extra lines that would let the editor carry on as they are.
  claim if @accepted.entries > 0 {
    (@allowance + result) * @accepted.entries >= @accepted.lines * @entries
      and (@allowance + result - 1) * @accepted.entries < @accepted.lines * @entries
  }

  // With no pace to go by, it's only what has been overspent already.
  claim if @accepted.entries == 0 { result == max(0, @accepted.lines - @allowance) }

  @projected() - @allowance
}

// An entry's minimum stays reserved until the chief has accepted it.
pub fn Room.reserved(self) -> Int { @entries_left() * @minimum }

// The most that the editor may give away.
pub fn Room.spare(self) -> Int {
  spec kept = @accepted.lines + @pending.lines + (@entries - @accepted.entries) * @minimum
  claim if kept <= @allowance { result == @allowance - kept } else { result == 0 }

  max(0, @lines_left() - @pending.lines - @reserved())
}

// The same stretch with more lines, or with fewer if `lines` is negative.
pub fn Room.with_extra(self, lines: Int) -> Room { Room { ..self, allowance: @allowance + lines } }

// Whichever of a giver's reports the chief goes on to accept, the gift doesn't leave them short.
pub proof fn a_gift_is_never_regretted(room: Room, gift: Lines, later: Tally) {
  require gift <= room.spare()
  require later.entries <= room.pending.entries and later.lines <= room.pending.lines
  claim room.allowance - gift - room.accepted.lines - later.lines
    >= (room.entries - room.accepted.entries - later.entries) * room.minimum
}
