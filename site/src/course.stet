// A chart of lines against entries: the course so far, where it leads, and one that would fit.
import ../../share/room { Room, Tally }
import ../../share/wording
import ../../src/reports { ListedReport }
import ./parts { percent }

// The running totals after each accepted month, starting from nothing.
fn milestones(reports: [ListedReport]) -> List<Tally> {
  var total = Tally {}, totals: List<Tally> = [Tally {}]
  for listed in reverse reports {
    if listed.report.status is not :accepted { continue }
    total.entries += listed.report.figures.entries
    total.lines += listed.report.figures.lines
    totals.push(total)
  }

  totals
}

// The chart is 100 units each way, and is stretched to fill its box.
fn height(room: Room, lines: Int) -> F64 { percent(lines, max(room.allowance, room.projected())) }

fn point(room: Room, entries: Int, lines: Int) -> Text {
  "{percent(entries, room.entries).to_fixed(1)},{(100.0 - height(room, lines)).to_fixed(1)}"
}

pub view Course(room: Room, reports: List<ListedReport>) {
  live so_far = milestones(reports).map(it => point(room, it.entries, it.lines)).join(" ")
  live today = point(room, room.accepted.entries, room.accepted.lines)

  <figure>
    <div class="plot">
      <small class="limit" style.bottom="{height(room, room.allowance)}%">
        "Allowance: {room.allowance.with_commas()}"
      </small>
      <svg
        viewBox="0 0 100 100"
        preserveAspectRatio="none"
        role="img"
        aria-label="Lines used, against entries written"
      >
        if room.lines_left() >= 0 {
          <polyline class="to-fit" points="{@today} {point(room, room.entries, room.allowance)}"/>
        }
        if room.accepted.entries > 0 {
          <polyline
            class="at-pace"
            class.over={room.overrun() > 0}
            points="{@today} {point(room, room.entries, room.projected())}"
          />
        }
        <polyline class="so-far" points={@so_far}/>
      </svg>
    </div>
    <div class="axis"><small>"0"</small><small>{wording.entries(room.entries)}</small></div>
    <figcaption class="legend">
      <span><b class="so-far"></b>"Accepted"</span>
      <span><b class="at-pace" class.over={room.overrun() > 0}></b>"At the current pace"</span>
      <span><b class="to-fit"></b>"To fit exactly"</span>
    </figcaption>
  </figure>
}
