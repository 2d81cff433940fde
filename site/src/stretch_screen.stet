// One stretch: how short the rest must be, where it's heading, and what has happened to it.
import widgets/tabs
import ../../src/account
import ../../src/history
import ../../src/proposals
import ../../src/reports { ListedReport }
import ../../src/requests { ShownRequest }
import ../../src/stretches
import ../../src/volumes { ShownStretch }
import ./amend_forms { AmendButtons }
import ./course { Course }
import ./layout { Shell }
import ./ledger { Ledger }
import ./measure { Measure }
import ./parts { History }
import ./proposal_forms { ProposeButton }
import ./proposal_item { Proposals }
import ./report_forms { HandInButton }
import ./report_item { ReportItem }
import ./request_forms { AskForm }
import ./request_item { RequestItem }

table Part | label: Str {
  reports  | "Monthly reports"
  requests | "Requests"
  history  | "History"
}

view StretchScreen(id: Text, edit show: Part = :reports) at "/stretches/{id}" in Shell {
  live found = await Server.stretches.get(id)
  live months = await Server.reports.list(id)
  live asked = await Server.requests.list(id)
  live proposal = await Server.proposals.open_for(id)
  live events = await Server.history.of_stretch(id)
  live unreported = await Server.reports.unreported(id)
  live is_chief = await Server.account.is_chief()
  live stretch = @found.stretch
  var is_asking = false

  <title>{@stretch.span.label()}</title>
  <header>
    <hgroup>
      <h1>{@stretch.span.label()}</h1>
      <p>
        "Edited by {@stretch.editor}, in "
        <a href="/volumes/{@found.volume.id}">{@found.volume.terms.title}</a>
      </p>
    </hgroup>
    if @is_chief { <AmendButtons stretch={@stretch}/> }
    if @is_chief and @proposal is none { <ProposeButton stretch={@stretch}/> }
    if @stretch.is_mine {
      <button on.click={@is_asking = true}>"Ask for lines"</button>
      <HandInButton stretch={@stretch} unreported={@unreported}/>
    }
  </header>
  if @is_asking {
    <AskForm
      stretch={@stretch}
      others={@found.volume.stretches.filter(it => it.id != id)}
      on.close={@is_asking = false}
    />
  }
  if @proposal is some(open) {
    <Proposals title="Proposed" proposals={[open]} is_chief={@is_chief}/>
  }
  <div class="card"><Measure room={@stretch.room}/></div>
  <div class="columns">
    <section>
      <h2>"Where it's heading"</h2>
      <Course room={@stretch.room} reports={@months}/>
    </section>
    <section>
      <h2>"Its lines"</h2>
      <Ledger found={@found}/>
    </section>
  </div>
  <div>
    <tabs.Tabs
      id="records"
      aria-label="Records"
      items={Part.all}
      selected={@show}
      on.select={@show = value}
    >
      view label(part) { {part.label} }
    </tabs.Tabs>
    <tabs.Panel id="records">
      match @show {
        :reports => <Reports months={@months} stretch={@stretch} is_chief={@is_chief}/>
        :requests => <Requests asked={@asked}/>
        :history => <History events={@events}/>
      }
    </tabs.Panel>
  </div>
}

view Reports(months: List<ListedReport>, stretch: ShownStretch, is_chief: Bool) {
  if months.is_empty() { <p class="empty">"No reports have been handed in yet."</p> }
  <ul class="list">
    for listed in months key listed.report.id {
      <ReportItem listed={listed} stretch={stretch} is_chief={is_chief}/>
    }
  </ul>
}

view Requests(asked: List<ShownRequest>) {
  if asked.is_empty() {
    <p class="empty">"Requests are listed here, for their two editors and the chief."</p>
  }
  <ul class="list">
    for request in asked { <RequestItem request={request}/> }
  </ul>
}
