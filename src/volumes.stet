// The volumes, as the team sees them.
import server/backend { Staff, Tx, User }
import ../share/terms { VolumeTerms }
import ./access
import ./state { State, Volume }

pub data ShownVolume { key id: Text, terms: VolumeTerms }

export query list(user: User, db: State) -> List<ShownVolume> {
  access.volumes(db, user).map(((id, volume)) => ShownVolume { id, terms: volume.terms })
}

export mutation add(_: Staff, edit db: State, edit tx: Tx, terms: VolumeTerms) -> Text {
  id = tx.new_id()
  db.volumes.insert(id, Volume { terms })
  id
}
