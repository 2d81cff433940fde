// How short the rest of a stretch must be, in words and as two specimen entries.
import ../../share/room { Room, Tenths }
import ../../share/wording
import ./figures { Forecast, pending_caveat }

pub view Measure(room: Room) {
  live pace = room.accepted.average()
  live longest = max(@pace else 0, room.average_left() else 0)

  <div class="measure">
    <div class="verdict">
      if room.average_left() is some(left) {
        <p class="eyebrow">"Room for the remaining {wording.entries(room.entries_left())}"</p>
        <p class="figure"><b>{wording.tenths(left)}</b> " lines each"</p>
        if left < room.minimum * 10 {
          <p class="danger">
            "It needs {wording.lines(room.reserved() - room.lines_left())} more to give each the minimum of {room.minimum}."
          </p>
        }
      } else {
        <p class="figure"><b>"Finished"</b></p>
      }
      if pending_caveat([room]) is some(text) { <p class="caveat">{text}</p> }
      <p>{outlook(room)}</p>
      <p><Forecast room={room}/></p>
    </div>
    <div class="specimens" aria-hidden="true">
      if @pace is some(length) {
        <Specimen caption="So far" length={length} longest={@longest}/>
      }
      if room.average_left() is some(length) {
        <Specimen caption="From now on" length={length} longest={@longest} is_target={true}/>
      }
    </div>
  </div>
}

fn outlook(room: Room) -> Text {
  pace = room.accepted.average() else return "No entries have been accepted yet."
  total = "{wording.lines(room.projected())}, in an allowance of {room.allowance.with_commas()}"
  if room.entries_left() == 0 { return "The stretch came to {total}." }
  "Entries have averaged {wording.tenths(pace)} lines so far. That pace leads to {total}."
}

// An entry's lines as they'd look on the page. Long entries are drawn smaller, both to one scale.
view Specimen(caption: Str, length: Tenths, longest: Tenths, is_target: Bool = false) {
  live exact = min(10.0, 150.0 / F64(longest / 10 + 1))
  live pitch = if @exact >= 2.0 { @exact.floor() } else { @exact }  // Whole pixels look sharper.

  <div class="specimen" class.target={is_target}>
    <small>"{caption}: {wording.tenths(length)}"</small>
    <i style.height="{@pitch * F64(length / 10)}px" style.background-size="100% {@pitch}px"></i>
    <i style.height="{@pitch}px" style.width="{length % 10 * 10}%"></i>
  </div>
}
