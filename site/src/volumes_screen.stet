// The shelf of volumes, newest first.
import icons { Icon }
import ../../share/wording
import ../../src/account
import ../../src/volumes { ShownVolume }
import ./figures { CoverFigures }
import ./layout { Shell }
import ./plan_forms { NewVolumeForm }

view VolumesScreen() at "/volumes" in Shell {
  live shelf = await Server.volumes.list()
  live is_chief = await Server.account.is_chief()
  var is_adding = false

  <title>"Volumes"</title>
  <header>
    <h1>"Volumes"</h1>
    if @is_chief {
      <button class="primary" on.click={@is_adding = true}>
        <Icon name={icons.plus}/>"Plan a volume"
      </button>
    }
  </header>
  if @shelf.is_empty() {
    <p class="empty">"A volume is listed here once the chief editor has shared out its lines."</p>
  }
  <ul class="shelf">
    for volume in @shelf { <li><Cover volume={volume}/></li> }
  </ul>
  if @is_adding { <NewVolumeForm on.close={@is_adding = false}/> }
}

view Cover(volume: ShownVolume) {
  address: Href = if volume.is_open { "/volumes/{volume.id}" } else { "/plans/{volume.id}" }

  <a
    class="cover"
    class.unbound={not volume.is_open}
    href={address}
    aria-label={volume.terms.title}
  >
    <h2>{volume.terms.title}</h2>
    <p>{wording.lines(volume.terms.total)}</p>
    if volume.is_open {
      <CoverFigures volume={volume}/>
    } else {
      <p>"Being planned"</p>
    }
  </a>
}
