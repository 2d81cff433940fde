// An open volume: whether it will fit, and where the trouble is.
import fields
import extra/data_table
import ../../share/wording
import ../../src/account
import ../../src/history
import ../../src/volumes { ShownStretch }
import ./amend_forms { CorrectButton }
import ./figures { Forecast, VolumeStats }
import ./fore_edge { ForeEdge }
import ./giving { CanGive, WaitNotice, as_giver }
import ./layout { Shell }
import ./parts { History }

view VolumeScreen(id: Text) at "/volumes/{id}" in Shell {
  live volume = await Server.volumes.get(id)
  live events = await Server.history.list(id)
  live is_chief = await Server.account.is_chief()
  live terms = @volume.terms

  <title>{@terms.title}</title>
  <header>
    <hgroup>
      <h1>{@terms.title}</h1>
      <p>
        "{wording.lines(@terms.total)}, or {wording.pages(@terms.total, @terms.lines_per_page)}"
      </p>
    </hgroup>
    if @is_chief and @volume.is_open { <CorrectButton volume={@volume}/> }
  </header>
  if @volume.is_open {
    <VolumeStats volume={@volume}/>
    <ForeEdge stretches={@volume.stretches}/>
    <StretchTable stretches={@volume.stretches}/>
    for stretch in @volume.stretches { <WaitNotice stretch={stretch}/> }
    <section>
      <h2>"Since it was opened"</h2>
      <History events={@events}/>
    </section>
  } else {
    <a href="/plans/{id}">"This volume is still being planned."</a>
  }
}

// The values that the table sorts by. `position` is the stretch's place in the alphabet.
data Row {
  position: Int,
  span: Text,
  editor: Text,
  entries: Int,
  lines: Int,
  pace: Int?,
  left: Int?,
  spare: Int,
  overrun: Int,
}

Row is fields.Fields

fn row_for(position: Int, stretch: ShownStretch) -> Row {
  room = stretch.room
  Row {
    position,
    span: stretch.span.label(),
    editor: stretch.editor,
    entries: room.accepted.entries,
    lines: room.accepted.lines,
    pace: room.accepted.average(),
    left: room.average_left(),
    spare: as_giver(stretch).most_to_give(),
    overrun: room.overrun(),
  }
}

view StretchTable(stretches: List<ShownStretch>) {
  live columns = [
    data_table.column("span", "Stretch"),
    data_table.column("editor", "Editor"),
    data_table.column("entries", "Entries"),
    data_table.column("lines", "Lines"),
    data_table.column("pace", "Average so far"),
    data_table.column("left", "Average left"),
    data_table.column("spare", "Can give"),
    data_table.column("overrun", "At this pace"),
  ]
  live rows = List.filled_by(stretches.size, i => row_for(i, stretches[i]))
  live table = data_table.table(@rows, row => "{row.position}", @columns, is_paged: false)

  <data_table.Table table={@table} label="Stretches">
    view cell(row, field) {
      ShownStretch { id, room, .. } = stretches[row.position]
      match field {
        "span" => <a class="row-link headword" href="/stretches/{id}">{row.span}</a>
        "editor" => "{row.editor}"
        "entries" => <Progress done={row.entries} whole={room.entries}/>
        "lines" => <Progress done={row.lines} whole={room.allowance}/>
        "pace" => "{wording.length(row.pace)}"
        "left" => <b>{wording.length(row.left)}</b>
        "spare" => <CanGive stretch={stretches[row.position]}/>
        else => <Forecast room={room}/>
      }
    }
  </data_table.Table>
}

view Progress(done: Int, whole: Int) {
  <span>{done.with_commas()} <span class="muted">" of {whole.with_commas()}"</span></span>
}
