// A whole volume's figures, from those of its stretches.
import ./room { Room, Tally, Tenths, longest_average }

// Each stretch is projected at its own pace, so in `overrun` one that's short offsets another.
pub data Outlook { entries: Int, accepted: Tally, overrun: Int, average_left: Tenths? }

pub fn Outlook.new(rooms: [Room]) -> Outlook {
  Outlook {
    entries: rooms.sum(it => it.entries),
    accepted: Tally {
      entries: rooms.sum(it => it.accepted.entries),
      lines: rooms.sum(it => it.accepted.lines),
    },
    overrun: rooms.sum(it => it.overrun()),
    average_left: longest_average(
      rooms.sum(it => it.lines_left()),
      rooms.sum(it => it.entries_left()),
    ),
  }
}
