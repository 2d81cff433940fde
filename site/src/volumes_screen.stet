// The list of volumes.
import ../../src/volumes
import ./layout { Shell }

view VolumesScreen() at "/" in Shell {
  live shelf = await Server.volumes.list()

  <title>"Volumes"</title>
  <h1>"Volumes"</h1>
  <ul class="list">
    for volume in @shelf { <li>{volume.terms.title}</li> }
  </ul>
}
