// A whole volume's figures, from those of its stretches.
import ./room { Room, Tally, Tenths, longest_average }

// Each stretch is projected at its own pace, so in `overrun` one that's short offsets another.
pub data Outlook { entries: Int, accepted: Tally, overrun: Int, average_left: Tenths? }

pub fn Outlook.new(rooms: [Room]) -> Outlook {
  spec allowance = rooms.sum(it => it.allowance)
  spec used = rooms.sum(it => it.accepted.lines)
  spec written = rooms.sum(it => it.accepted.entries)
  spec unwritten = rooms.sum(it => it.entries) - written
  claim result.entries == written + unwritten
  claim result.accepted.entries == written and result.accepted.lines == used

  // The overrun is how far the stretches' projections, taken together, go past their allowances.
  claim result.overrun == rooms.sum(it => it.overrun())
  claim result.overrun == rooms.sum(it => it.projected()) - allowance

  // It never hides lines that are overspent already, and it's exact once every entry is written.
  claim result.overrun >= used - allowance
  claim if unwritten == 0 { result.overrun == used - allowance }

  // If the team keeps to the average left the volume fits, and a tenth more would be too long.
  claim (result.average_left is none) == (unwritten == 0)
  claim if result.average_left is some(length) and used <= allowance {
    10 * used + unwritten * length <= 10 * allowance
      and 10 * used + unwritten * (length + 1) > 10 * allowance
  }

  claim if result.average_left is some(length) and used > allowance { length == 0 }

  Outlook {
    entries: rooms.sum(it => it.entries),
    accepted: Tally {
      entries: rooms.sum(it => it.accepted.entries),
      lines: rooms.sum(it => it.accepted.lines),
    },
    overrun: rooms.sum(it => it.overrun()),
    average_left: longest_average(
      rooms.sum(it => it.lines_left()),
      rooms.sum(it => it.entries_left()),
    ),
  }
}

// The entries in stretches with no pace yet, and the lines that the overrun takes those to fill.
pub fn unpaced(rooms: [Room]) -> Tally {
  spec paced = rooms.filter(it => it.accepted.entries > 0)
  claim result.entries + paced.sum(it => it.entries) == rooms.sum(it => it.entries)
  claim result.lines + paced.sum(it => it.projected()) == rooms.sum(it => it.projected())

  others = rooms.filter(it => it.accepted.entries == 0)
  Tally { entries: others.sum(it => it.entries), lines: others.sum(it => it.projected()) }
}
