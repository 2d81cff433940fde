// The first screen: what's waiting for this person, and how their own stretches stand.
import ../../share/wording { month_name }
import ../../src/account
import ../../src/desk { DeskReport, Missing, OwnStretch }
import ../../src/requests { ShownRequest }
import ../../src/volumes { ShownVolume }
import ./figures { VolumeStats }
import ./fore_edge { ForeEdge }
import ./layout { Shell }
import ./measure { Measure }
import ./proposal_item { Proposals }
import ./report_forms { HandInButton }
import ./report_item { ReportItem }
import ./request_item { RequestItem }

view DeskScreen() at "/" in Shell {
  live mine = await Server.desk.get()
  live shelf = await Server.volumes.list()
  live waiting = await Server.desk.waiting_count()
  live is_chief = await Server.account.is_chief()

  <title>"Your desk"</title>
  <header>
    <hgroup>
      <h1>"Your desk"</h1>
      <p>
        if @waiting == 0 {
          "Nothing is waiting for you."
        } else {
          "{@waiting.with_noun("thing is", "things are")} waiting for you."
        }
      </p>
    </hgroup>
  </header>
  <Reports title="To accept or return" reports={@mine.to_review} is_chief={true}/>
  <Reports title="Returned to you" reports={@mine.returned} is_chief={false}/>
  <Requests title="Asked of you" requests={@mine.to_answer}/>
  <Proposals title="Proposed to you" proposals={@mine.to_agree} is_chief={@is_chief}/>
  if @is_chief { <LatestVolume shelf={@shelf}/> }
  for own in @mine.stretches key own.stretch.id { <StretchCard own={own}/> }
  if @mine.stretches.is_empty() and not @is_chief {
    <p class="empty">
      "Your stretch of the alphabet will be here once the chief has given you one."
    </p>
  }
  <Requests title="You asked for" requests={@mine.asked}/>
  <Proposals title="You proposed" proposals={@mine.proposed} is_chief={@is_chief}/>
  if not @mine.missing.is_empty() { <MissingReports missing={@mine.missing}/> }
}

view LatestVolume(shelf: List<ShownVolume>) {
  if shelf.first_where(it => it.is_open) is some(volume) {
    <div class="card stack">
      <h2><a href="/volumes/{volume.id}">{volume.terms.title}</a></h2>
      <VolumeStats volume={volume}/>
      <ForeEdge stretches={volume.stretches}/>
    </div>
  } else {
    <div class="card stack">
      <h2>"To begin"</h2>
      <ol>
        <li><a href="/people">"Invite your editors"</a> "."</li>
        <li>
          <a href="/volumes">"Plan a volume"</a> ", giving each stretch its entries and its lines."
        </li>
        <li>"Open it. The editors' monthly reports will then come to this desk."</li>
      </ol>
    </div>
  }
}

view StretchCard(own: OwnStretch) {
  <article class="card stack">
    <div class="row">
      <h2><a href="/stretches/{own.stretch.id}">{own.stretch.span.label()}</a></h2>
      <span class="muted">{own.volume}</span>
      <div class="row end">
        <a class="button" href="/stretches/{own.stretch.id}">"Open the stretch"</a>
        <HandInButton stretch={own.stretch} unreported={own.unreported}/>
      </div>
    </div>
    <Measure room={own.stretch.room}/>
  </article>
}

view Reports(title: Str, reports: List<DeskReport>, is_chief: Bool) {
  if reports.is_empty() { return }
  <section>
    <h2>{title}</h2>
    <ul class="list">
      for item in reports key item.listed.report.id {
        <ReportItem
          listed={item.listed}
          stretch={item.stretch}
          is_chief={is_chief}
          names_stretch={true}
        />
      }
    </ul>
  </section>
}

view Requests(title: Str, requests: List<ShownRequest>) {
  if requests.is_empty() { return }
  <section>
    <h2>{title}</h2>
    <ul class="list">
      for request in requests { <RequestItem request={request}/> }
    </ul>
  </section>
}

view MissingReports(missing: List<Missing>) {
  <section>
    <h2>"Not yet handed in"</h2>
    <ul class="list missing">
      for item in missing key item.stretch.id {
        <li>
          <p>
            <a class="headword" href="/stretches/{item.stretch.id}">{item.stretch.span.label()}</a>
            " {item.stretch.editor}, for {month_name(item.month)}"
          </p>
        </li>
      }
    </ul>
  </section>
}
