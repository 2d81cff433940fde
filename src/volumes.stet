// The volumes and their stretches, as the team sees them.
import time { YearMonth }
import server/backend { Now, User }
import ../share/alphabet { Span }
import ../share/room { Room }
import ../share/terms { VolumeTerms }
import ./access
import ./account
import ./reports
import ./state { State }
import ./waits

pub data ShownStretch {
  key id: Text,
  span: Span,
  editor: Text,
  is_mine: Bool,
  allotted: Int,
  room: Room,
  waits_until: Moment?,  // It gives nothing until then, since it was taken from another editor.
  due: YearMonth?,       // It gives nothing until this month is handed in.
}

// The stretches are in alphabetical order. A plan's aren't listed.
pub data ShownVolume {
  key id: Text,
  terms: VolumeTerms,
  is_open: Bool,
  stretches: List<ShownStretch>,
}

pub fn shown_stretch(db: State, user: User, now: Moment, id: Str) -> ShownStretch {
  claim if succeeds {
    db.stretches.row(id) is some(row)
      and db.volumes.row(row.volume_id) is some(its_volume)
      and result.room == row.room(its_volume)
  }

  (saved, volume) = access.stretch(db, id)
  ShownStretch {
    id,
    span: saved.span,
    editor: account.name_of(db, saved.editor_id),
    is_mine: access.is_own(user, saved),
    allotted: saved.allotted,
    room: saved.room(volume),
    waits_until: waits.until(db, id, saved.editor_id, now),
    due: reports.due(db, id, saved, volume, now),
  }
}

export query get(user: User, db: State, now: Now, id: Text) -> ShownVolume {
  volume = access.volume(db, user, id)
  stretches = access.stretch_ids(db, id)
    .map(it => shown_stretch(db, user, now, it))
    .sorted_by(it => it.span.sort_key())
  ShownVolume { id, terms: volume.terms, is_open: volume.is_open, stretches }
}

export query list(user: User, db: State, now: Now) -> List<ShownVolume> {
  access.volumes(db, user).map(((id, _)) => get(user, db, now, id))
}
