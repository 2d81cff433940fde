// The volumes, as the team sees them.
import server/backend { User }
import ../share/terms { VolumeTerms }
import ./access
import ./state { State }

pub data ShownVolume { key id: Text, terms: VolumeTerms }

export query list(user: User, db: State) -> List<ShownVolume> {
  access.volumes(db, user).map(((id, volume)) => ShownVolume { id, terms: volume.terms })
}
