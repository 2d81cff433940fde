// A chief can disable any editor and take their stretch. So for a while after that, nobody else can
// give its lines.
import ./rows { Amendment }
import ./state { State }

const thirty_days = 720h

// When this editor will be free to give the stretch's lines, or none if they are already.
pub fn until(db: State, stretch_id: Str, editor_id: Str, now: Moment) -> Moment? {
  // The rules would all hold if a wait never ended, so this claims exactly when it does.
  claim if result is some(end) {
    now < end and any key, it in db.amendments.contents() {
      key.0 == stretch_id and took_from_another(it, editor_id) and it.at + 720h == end
    }
  }

  claim every key, it in db.amendments.contents() {
    if key.0 == stretch_id and took_from_another(it, editor_id) {
      it.at + 720h <= (result else now)
    }
  }

  takings = db.amendments.all_with_key(it => it.takings, stretch_id).to_list()
  (_, latest) =
    try takings.filter(((_, it)) => it.taken_from() != editor_id).max_by(((_, it)) => it.at)
  end = latest.at + thirty_days
  if now < end { end } else { none }
}

spec fn took_from_another(amendment: Amendment, editor_id: Str) -> Bool {
  amendment.change is :editor(was, _) and was != amendment.chief_id and was != editor_id
}
