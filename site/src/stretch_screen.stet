// One stretch: how short the rest must be, where it's heading, and what has happened to it.
import widgets/tabs
import ../../src/account
import ../../src/history
import ../../src/reports { ListedReport }
import ../../src/stretches
import ../../src/volumes { ShownStretch }
import ./course { Course }
import ./layout { Shell }
import ./ledger { Ledger }
import ./measure { Measure }
import ./parts { History }
import ./report_forms { HandInButton }
import ./report_item { ReportItem }

table Part | label: Str {
  reports | "Monthly reports"
  history | "History"
}

view StretchScreen(id: Text, edit show: Part = :reports) at "/stretches/{id}" in Shell {
  live found = await Server.stretches.get(id)
  live months = await Server.reports.list(id)
  live events = await Server.history.of_stretch(id)
  live unreported = await Server.reports.unreported(id)
  live is_chief = await Server.account.is_chief()
  live stretch = @found.stretch

  <title>{@stretch.span.label()}</title>
  <header>
    <hgroup>
      <h1>{@stretch.span.label()}</h1>
      <p>"Edited by {@stretch.editor}, in " <a href="/volumes/{@found.volume.id}">{@found.volume.terms.title}</a></p>
    </hgroup>
    if @stretch.is_mine {
      <HandInButton stretch={@stretch} unreported={@unreported}/>
    }
  </header>
  <div class="card"><Measure room={@stretch.room}/></div>
  <div class="columns">
    <section class="wide">
      <h2>"Where it's heading"</h2>
      <Course room={@stretch.room} reports={@months}/>
    </section>
    <section>
      <h2>"Its lines"</h2>
      <Ledger stretch={@stretch}/>
    </section>
  </div>
  <div>
    <tabs.Tabs id="records" aria-label="Records" items={Part.all} selected={@show} on.select={@show = value}>
      view label(part) { {part.label} }
    </tabs.Tabs>
    <tabs.Panel id="records">
      match @show {
        :reports => <Reports months={@months} stretch={@stretch} is_chief={@is_chief}/>
        :history => <History events={@events}/>
      }
    </tabs.Panel>
  </div>
}

view Reports(months: List<ListedReport>, stretch: ShownStretch, is_chief: Bool) {
  if months.is_empty() { <p class="empty">"No reports have been handed in yet."</p> }
  <ul class="list">
    for listed in months key listed.report.id { <ReportItem listed={listed} stretch={stretch} is_chief={is_chief}/> }
  </ul>
}
