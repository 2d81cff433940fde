// Small views that several screens draw.
import locale
import ../../share/outlook { Outlook, unpaced }
import ../../share/room { Room, Tally }
import ../../share/wording
import ../../src/history { Event }
import ../../src/people { Person }
import ../../src/reports { ShownRemark }

fn has_forecast(accepted: Tally, overrun: Int) -> Bool { accepted.entries > 0 or overrun != 0 }

pub fn forecast(accepted: Tally, overrun: Int) -> Text {
  if has_forecast(accepted, overrun) { wording.overrun(overrun) } else { "No pace yet" }
}

// This goes beside a volume's overrun, which a gift or a split can change without anyone's pace
// changing.
pub fn unpaced_caveat(rooms: [Room]) -> Text? {
  (whole, Tally { entries, lines }) = (Outlook(rooms), unpaced(rooms))
  if entries == 0 or not has_forecast(whole.accepted, whole.overrun) { return none }
  wording.no_pace(entries, lines)
}

// This goes beside an average left, which only counts accepted reports.
pub fn pending_caveat(rooms: [Room]) -> Text? {
  lines = rooms.sum(it => it.pending.lines)
  if lines == 0 { return none }
  "These figures leave out {wording.lines(lines)} used but not yet accepted."
}

pub view Forecast(room: Room) {
  <span class="badge" class.danger={room.overrun() > 0} class.success={room.overrun() < 0}>
    {forecast(room.accepted, room.overrun())}
  </span>
}

// For choosing someone, since two names may look alike.
pub fn name_and_email(person: Person) -> Text { "{person.name} ({person.email})" }

pub view Quote(remark: ShownRemark) {
  if not remark.text.is_blank() {
    <blockquote class="remark">
      <p>{remark.text}</p>
      <small>"{remark.author}, {locale.moment_date(remark.at)}"</small>
    </blockquote>
  }
}

pub view History(events: List<Event>) {
  if events.is_empty() { <p class="empty">"No lines have moved yet."</p> }
  <ul class="list history">
    for happened in events {
      <li><p>{happened.text}</p><small class="muted">{locale.date_time(happened.at)}</small></li>
    }
  </ul>
}

// For a drawing's sizes.
pub fn percent(part: Int, whole: Int) -> F64 {
  if whole <= 0 { 0.0 } else { (F64(part) * 1_000.0 / F64(whole)).round() / 10.0 }
}
