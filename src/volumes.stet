// The volumes and their stretches, as the team sees them, and what a chief can still correct.
import calls { Edit }
import time { YearMonth }
import server/backend { Now, Staff, Tx, User }
import ../share/alphabet { Span }
import ../share/room { Room }
import ../share/terms { Heading, VolumeTerms }
import ../share/wording { month_name }
import ./access
import ./account
import ./plans
import ./reports
import ./rows { Correction, Volume }
import ./state { State }
import ./waits

pub data ShownStretch {
  key id: Text,
  span: Span,
  editor: Text,
  is_mine: Bool,
  allotted: Int,
  room: Room,

  // Each of these stops it from giving, as share/giving.stet says.
  waits_until: Moment?,
  due: YearMonth?,
}

// The stretches are in alphabetical order. A plan's aren't listed.
pub data ShownVolume {
  key id: Text,
  terms: VolumeTerms,
  is_open: Bool,
  stretches: List<ShownStretch>,
}

pub fn shown_stretch(db: State, user: User, now: Moment, id: Str) -> ShownStretch {
  claim if succeeds {
    db.stretches.row(id) is some(row)
      and db.volumes.row(row.volume_id) is some(its_volume)
      and result.room == row.room(its_volume)
  }

  (saved, volume) = access.stretch(db, id)
  ShownStretch {
    id,
    span: saved.span,
    editor: account.name_of(db, saved.editor_id),
    is_mine: access.is_own(user, saved),
    allotted: saved.allotted,
    room: saved.room(volume),
    waits_until: waits.until(db, id, saved.editor_id, now),
    due: reports.due(db, id, saved, volume, now),
  }
}

export query get(user: User, db: State, now: Now, id: Text) -> ShownVolume {
  volume = access.volume(db, user, id)
  stretches = access.stretch_ids(db, id)
    .map(it => shown_stretch(db, user, now, it))
    .sorted_by(it => it.span.sort_key())
  ShownVolume { id, terms: volume.terms, is_open: volume.is_open, stretches }
}

export query list(user: User, db: State, now: Now) -> List<ShownVolume> {
  access.volumes(db, user).map(((id, _)) => get(user, db, now, id))
}

export mutation correct(
  chief: Staff,
  edit db: State,
  edit tx: Tx,
  id: Text,
  edited: Edit<Heading>,
) -> Heading {
  saved = access.volume_to_correct(db, chief, id)
  was = saved.terms.heading()
  became = edited.over(was)
  if became == was { return was }

  Heading { title, first_month } = became
  check_start(db, id, first_month)
  db.volumes.put(id, Volume { ..saved, terms: VolumeTerms { ..saved.terms, title, first_month } })
  db.corrections.insert((id, tx.new_id()), Correction {
    chief_id: tx.user_id,
    at: tx.now,
    was,
    became,
  })

  became
}

// The rules would all hold if every correction were refused, so this claims exactly when a first
// month is allowed.
fn check_start(db: State, volume_id: Str, month: YearMonth) {
  claim succeeds
    == (month.year >= 1900 and every _, report in db.reports.contents() {
      db.stretches.row(report.stretch_id)?.volume_id != volume_id or month <= report.month
    })

  plans.check_first_month(month)
  if db.first_reported(volume_id) is some(reported) and reported < month {
    fail calls.invalid(
      "There's a report for {month_name(reported)}, so work can't start later than that."
    )
  }
}
