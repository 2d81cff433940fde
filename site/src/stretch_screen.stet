// One stretch: how short the rest must be, where it's heading, and what has happened to it.
import ../../src/history
import ../../src/reports
import ../../src/stretches
import ./course { Course }
import ./layout { Shell }
import ./ledger { Ledger }
import ./measure { Measure }
import ./parts { History }

view StretchScreen(id: Text) at "/stretches/{id}" in Shell {
  live found = await Server.stretches.get(id)
  live months = await Server.reports.list(id)
  live events = await Server.history.of_stretch(id)
  live stretch = @found.stretch

  <title>{@stretch.span.label()}</title>
  <header>
    <hgroup>
      <h1>{@stretch.span.label()}</h1>
      <p>"Edited by {@stretch.editor}, in " <a href="/volumes/{@found.volume.id}">{@found.volume.terms.title}</a></p>
    </hgroup>
  </header>
  <div class="card"><Measure room={@stretch.room}/></div>
  <div class="columns">
    <section class="wide">
      <h2>"Where it's heading"</h2>
      <Course room={@stretch.room} reports={@months}/>
    </section>
    <section>
      <h2>"Its lines"</h2>
      <Ledger stretch={@stretch}/>
    </section>
  </div>
  <History events={@events}/>
}
