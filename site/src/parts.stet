// Small views that several screens draw.
import locale
import ../../src/history { Event }
import ../../src/people { Person }
import ../../src/reports { ShownRemark }

// For choosing someone, since two names may look alike.
pub fn name_and_email(person: Person) -> Text { "{person.name} ({person.email})" }

pub view Quote(remark: ShownRemark) {
  if not remark.text.is_blank() {
    <blockquote class="remark">
      <p>{remark.text}</p>
      <small>"{remark.author}, {locale.moment_date(remark.at)}"</small>
    </blockquote>
  }
}

pub view History(events: List<Event>) {
  if events.is_empty() { <p class="empty">"No lines have moved yet."</p> }
  <ul class="list history">
    for happened in events {
      <li><p>{happened.text}</p><small class="muted">{locale.date_time(happened.at)}</small></li>
    }
  </ul>
}

// For a drawing's sizes.
pub fn percent(part: Int, whole: Int) -> F64 {
  if whole <= 0 { 0.0 } else { (F64(part) * 1_000.0 / F64(whole)).round() / 10.0 }
}
