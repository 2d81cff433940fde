// What stops a stretch from giving lines, by a gift, a split or handing back a gift. The server's
// refusals and the screens both go by this. Where several apply, the first here is named first.
//
// | What stops it | Can it be asked? | The most that it's said to be able to give   |
// | A wait        | No               | 0, since its editor can't end the wait       |
// | A due report  | Yes              | Its spare lines, since it can report at once |
// | Too few lines | For those it has | Its spare lines                              |
import time { YearMonth }
import ./alphabet { Span }
import ./room { Room }
import ./wording

// A stretch waits after it's taken from its editor. `due` is last month, if that's to be reported.
pub data Giver { span: Span, room: Room, waits_until: Moment?, due: YearMonth? }

// While one of these lasts, a stretch can't give even a line.
pub type Delay = wait(end: Moment) | report_due(month: YearMonth)

pub fn Giver.delays(self) -> List<Delay> {
  var delays = List<Delay>()
  if @waits_until is some(end) { delays.push(:wait(end)) }
  if @due is some(month) { delays.push(:report_due(month)) }
  delays
}

pub fn Giver.most_to_give(self) -> Int {
  if @waits_until is none { @room.spare() } else { 0 }
}

// Why it can't be asked for lines, or none if it can.
pub fn Giver.wait_fault(self) -> Text? { wording.wait(@span.label(), try @waits_until) }

// Why it can't give any lines yet, or none if it can.
pub fn Giver.delay_fault(self) -> Text? {
  claim (result is none) == (@waits_until is none and @due is none)

  match try @delays().first() {
    :wait(end) => wording.wait(@span.label(), end)
    :report_due(month) => wording.report_first(month)
  }
}

// Why it can't spare this many lines, or none if it can.
pub fn spare_fault(room: Room, lines: Int) -> Text? {
  if lines > room.spare() { wording.only_spare(room.spare()) } else { none }
}
