// What the screens say of an overrun and an average left, and the notes that go beside them.
import ../../share/outlook { Outlook, unpaced }
import ../../share/room { Room, Tally }
import ../../share/wording
import ../../src/volumes { ShownVolume }
import ./layout { Stat }

fn has_pace(accepted: Tally) -> Bool { accepted.entries > 0 }

// Lines that are overspent already are an overrun, even with no pace to go by.
fn has_overrun(accepted: Tally, overrun: Int) -> Bool { has_pace(accepted) or overrun != 0 }

pub fn forecast(accepted: Tally, overrun: Int) -> Text {
  if has_overrun(accepted, overrun) { wording.overrun(overrun) } else { "No pace yet" }
}

// This goes wherever a volume's overrun is shown, since a gift or a split can change that without
// anyone's pace changing.
fn unpaced_caveat(rooms: [Room]) -> Text? {
  Tally { entries, lines } = unpaced(rooms)
  if entries > 0 { wording.no_pace(entries, lines) } else { none }
}

// This goes beside an average left, which only counts accepted reports.
pub fn pending_caveat(rooms: [Room]) -> Text? {
  lines = rooms.sum(it => it.pending.lines)
  if lines > 0 { wording.left_out(lines) } else { none }
}

pub view Forecast(room: Room) {
  <span class="badge" class.danger={room.overrun() > 0} class.success={room.overrun() < 0}>
    {forecast(room.accepted, room.overrun())}
  </span>
}

pub view VolumeStats(volume: ShownVolume) {
  live rooms = volume.stretches.map(it => it.room)
  live whole = Outlook(@rooms)
  live shows_overrun = has_overrun(@whole.accepted, @whole.overrun)

  <dl class="stats">
    <Stat
      label="At the current pace"
      figure={forecast(@whole.accepted, @whole.overrun)}
      note={wording.pages(@whole.overrun.abs(), volume.terms.lines_per_page)}
      is_bad={@whole.overrun > 0}
      caveat={if @shows_overrun { unpaced_caveat(@rooms) } else { none }}
    />
    <Stat
      label="Entries accepted"
      figure={@whole.accepted.entries.with_commas()}
      note="of {@whole.entries.with_commas()}"
    />
    <Stat
      label="Lines accepted"
      figure={@whole.accepted.lines.with_commas()}
      note="of {volume.terms.total.with_commas()}"
    />
    <Stat
      label="Average left"
      figure={wording.length(@whole.average_left)}
      note="lines each, for {wording.entries(@whole.entries - @whole.accepted.entries)}"
      caveat={pending_caveat(@rooms)}
    />
  </dl>
}

// In the list of volumes. This words the overrun as being "at this pace", so unlike `VolumeStats`
// it shows none until there is a pace, even if lines are overspent.
pub view CoverFigures(volume: ShownVolume) {
  rooms = volume.stretches.map(it => it.room)
  whole = Outlook(rooms)

  <p>"{whole.accepted.entries.with_commas()} of {wording.entries(whole.entries)}"</p>
  if has_pace(whole.accepted) {
    <p><b>"{wording.overrun(whole.overrun)} at this pace"</b></p>
    if unpaced_caveat(rooms) is some(text) { <p class="caveat">{text}</p> }
  }
}
