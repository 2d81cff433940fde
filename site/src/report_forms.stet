// The forms that hand in a report, correct it and return it.
import calls { Seen }
import editing { Draft }
import widgets/toasts
import ../../share/room { Room, longest_average }
import ../../share/terms { Figures }
import ../../share/wording { month_name }
import ../../src/reports { ShownReport, Unreported }
import ../../src/volumes { ShownStretch }
import ./layout { Field, FormButtons, FormDialog }

pub view HandInButton(stretch: ShownStretch, unreported: Unreported) {
  var is_open = false

  <button class="primary" disabled={unreported.months.is_empty()} on.click={@is_open = true}>
    if unreported.due is some(month) { "Hand in {month_name(month)}" } else { "Hand in a month" }
  </button>
  if @is_open {
    <HandInForm stretch={stretch} unreported={unreported} on.close={@is_open = false}/>
  }
}

view HandInForm(stretch: ShownStretch, unreported: Unreported, on.close) {
  // If this followed the server, a report from another device would change the chosen month.
  var offered = unreported
  var draft = Draft<Figures>.blank()

  <FormDialog title="A month's work on {stretch.span.label()}" on.close={on.close()}>
    <form
      edits={edit @draft}
      key={stretch.id}
      on.submit={
        await Server.reports.hand_in(stretch.id, form)
        toasts.show("Your report is with the chief.", kind: :success)
        on.close()
      }
    >
      <label>
        "Month"
        <select name="month" value={@offered.due else @offered.months.first()}>
          for month in @offered.months key "{month}" {
            <option value={month}>{month_name(month)}</option>
          }
        </select>
      </label>
      <FigureFields draft={edit @draft} room={stretch.room}/>
      <FormButtons label="Hand in" on.cancel={on.close()}/>
    </form>
  </FormDialog>
}

pub view CorrectionForm(report: ShownReport, room: Room, on.close) {
  // The form shows the figures afresh, so only a change since it opened should stop it.
  live decision = calls.deciding_on(report)

  // allow(unchecked-edit): the server checks the whole report against `decision`.
  var draft = Draft.of(report.figures)

  <FormDialog title="Correct {month_name(report.month)}" on.close={on.close()}>
    <form
      edits={edit @draft}
      key={report.id}
      on.submit={
        await Server.reports.correct(@decision.seen, form)
        on.close()
      }
    >
      <FigureFields draft={edit @draft} room={room}/>
      <FormButtons label="Hand in again" on.cancel={on.close()}/>
    </form>
  </FormDialog>
}

view FigureFields(edit draft: Draft<Figures>, room: Room) {
  <div class="pair">
    <Field
      label="Entries finished"
      value={edit @draft.entries}
      inputmode="numeric"
      required
      autofocus
    />
    <Field label="Lines used" value={edit @draft.lines} inputmode="numeric" required/>
  </div>
  <div role="status">
    if @draft.value() is some(figures) {
      <Effect room={room} figures={figures}/>
    } else {
      <p class="muted">"Count only that month's work."</p>
    }
  </div>
  <label>"A note for the chief, if any" <textarea name="note"></textarea></label>
}

// What accepting these figures would do to the stretch.
pub view Effect(room: Room, figures: Figures) {
  unwritten = room.entries_left() - figures.entries

  if unwritten == 0 {
    <p class="muted effect">"Once this is accepted, the stretch is finished."</p>
  } else if unwritten > 0 {
    left = longest_average(room.lines_left() - figures.lines, unwritten)
    <p class="muted effect">
      "Accepting this takes the average left from {wording.length(room.average_left())} to {wording.length(left)} lines."
    </p>
  }
}

pub view ReturnForm(seen: Seen<ShownReport>, editor: Str, on.close) {
  <FormDialog title="Return {month_name(seen.value.month)}" on.close={on.close()}>
    <form
      on.submit={
        await Server.reports.send_back(seen, form)
        on.close()
      }
    >
      <label>"What should change?" <textarea name="reason" required></textarea></label>
      <p class="muted">"This goes to {editor}. The other editors can't read it."</p>
      if seen.value.status is :accepted {
        <p class="muted">
          "This report was accepted, so its return and its figures go in the history."
        </p>
      }
      <FormButtons label="Return it" on.cancel={on.close()}/>
    </form>
  </FormDialog>
}
