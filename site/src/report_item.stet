// One report in a list, with the buttons that its reader may use.
import calls
import icons { Icon }
import widgets/dialog
import ../../share/room { Tally }
import ../../share/terms { Figures }
import ../../share/wording { month_name }
import ../../src/reports { ListedReport, ShownReport }
import ../../src/rows { ReportStatus }
import ../../src/volumes { ShownStretch }
import ./parts { Quote }
import ./report_forms { CorrectionForm, Effect, ReturnForm }

// `names_stretch` is for a list that has several stretches' reports.
pub view ReportItem(
  listed: ListedReport,
  stretch: ShownStretch,
  is_chief: Bool,
  names_stretch: Bool = false,
) {
  live report = listed.report

  <li class="item report" tabindex="-1">
    <div class="body">
      <div class="row">
        <h3>
          if names_stretch {
            <a href="/stretches/{stretch.id}">{stretch.span.label()}</a> ", "
          }
          {month_name(@report.month)}
        </h3>
        if names_stretch {
          <span class="muted">{stretch.editor}</span>
        } else {
          <Status status={@report.status}/>
        }
      </div>
      <p>{summary(@report.figures)}</p>
      if @report.held > 0 {
        <p class="muted">
          "Until it's accepted, this counts as at least {wording.lines(@report.held)} used."
        </p>
      }
      if @report.status is :waiting { <Effect room={stretch.room} figures={@report.figures}/> }
      for i, remark in listed.remarks key i { <Quote remark={remark}/> }
    </div>
    <div class="row">
      if stretch.is_mine and @report.status is not :accepted {
        <EditorsButtons report={@report} stretch={stretch}/>
      }
      if is_chief and @report.status is not :returned {
        <ChiefsButtons report={@report} stretch={stretch}/>
      }
    </div>
  </li>
}

fn summary(figures: Figures) -> Text {
  Figures { entries, lines } = figures
  totals = "{wording.entries(entries)} in {wording.lines(lines)}"
  average = Tally { entries, lines }.average() else return totals
  "{totals}, or {wording.tenths(average)} each"
}

fn title(report: ShownReport, stretch: ShownStretch) -> Text {
  "{stretch.span.label()}, {month_name(report.month)}"
}

view Status(status: ReportStatus) {
  match status {
    :waiting => <span class="badge warning">"With the chief"</span>
    :accepted => <span class="badge">"Accepted"</span>
    :returned => <span class="badge danger">"Returned"</span>
  }
}

view EditorsButtons(report: ShownReport, stretch: ShownStretch) {
  live decision = calls.deciding_on(report)
  live name = title(report, stretch)
  var is_correcting = false

  if report.held == 0 {
    <button
      class="ghost"
      aria-label="Withdraw {@name}"
      on.click={
        if await dialog.confirm("Withdraw {@name}?", accept: "Withdraw", is_destructive: true) {
          await Server.reports.withdraw(@decision.seen)
        }
      }
    >
      "Withdraw"
    </button>
  }
  <button aria-label="Correct {@name}" on.click={@is_correcting = true}>"Correct"</button>
  if @is_correcting {
    <CorrectionForm report={report} room={stretch.room} on.close={@is_correcting = false}/>
  }
}

view ChiefsButtons(report: ShownReport, stretch: ShownStretch) {
  live decision = calls.deciding_on(report)
  live name = title(report, stretch)
  var is_returning = false

  <button class="ghost" aria-label="Return {@name}" on.click={@is_returning = true}>
    "Return"
  </button>
  if report.status is :waiting {
    <button aria-label="Accept {@name}" on.click={await Server.reports.accept(@decision.seen)}>
      <Icon name={icons.check}/>"Accept"
    </button>
  }
  if @is_returning {
    <ReturnForm seen={@decision.seen} editor={stretch.editor} on.close={@is_returning = false}/>
  }
}
