// The forms that ask a colleague for lines, answer one who has asked, and hand a gift back.
import widgets/toasts
import ../../share/room { Room }
import ../../share/terms { Lines }
import ../../share/wording
import ../../src/requests { ShownRequest }
import ../../src/volumes { ShownStretch }
import ./figures { Forecast }
import ./giving { as_giver, can_give, why_not_hand_back }
import ./layout { Field, FormButtons, FormDialog }

pub view AskForm(stretch: ShownStretch, others: List<ShownStretch>, on.close) {
  var giver_id = ""
  var lines: Lines? = none

  // Those who are heading to finish with the most left over come first.
  live givers = others.filter(it => it.room.spare() > 0).sorted_by(it => it.room.overrun())

  <FormDialog title="Ask for more room" on.close={on.close()}>
    <form
      on.submit={
        // allow(unchecked-edit): this only adds a request.
        _ = await Server.requests.ask(stretch.id, form)
        toasts.show("Your request has been sent.", kind: :success)
        on.close()
      }
    >
      <fieldset class="givers" name="giver_id">
        <legend>"Whom will you ask?"</legend>
        if @givers.is_empty() { <p>"Nobody has any lines to spare."</p> }
        for giver in @givers {
          <label>
            <input
              type="radio"
              name="giver_id"
              value={giver.id}
              aria-label="{giver.span.label()}, {giver.editor}"
              required
              disabled={as_giver(giver).wait_fault() is not none}
              on.change={@giver_id = giver.id}
            />
            <span>
              <b class="headword">{giver.span.label()}</b> " {giver.editor}"
              <small>{can_give(giver)}</small>
            </span>
            <Forecast room={giver.room}/>
          </label>
        }
      </fieldset>
      <Field
        label="Lines to ask for"
        name="lines"
        value={edit @lines}
        inputmode="numeric"
        required
      />
      if @givers.first_where(it => it.id == @giver_id) is some(chosen) {
        <Trade from={chosen} to={stretch} lines={@lines}/>
      }
      <label>"Why you need them" <textarea name="reason"></textarea></label>
      <FormButtons label="Ask" on.cancel={on.close()}/>
    </form>
  </FormDialog>
}

pub view GiveForm(request: ShownRequest, on.close) {
  // This is a var so that the amount never changes by itself while the form is open.
  var lines = Lines.of(min(request.lines, request.giver.room.spare()))

  <FormDialog title="Give lines to {request.asker.editor}" on.close={on.close()}>
    <form
      on.submit={
        // allow(unchecked-edit): the amount is only a suggestion, and replaces nothing.
        await Server.requests.give(request.id, form)
        toasts.show("The lines have moved.", kind: :success)
      }
    >
      <p>
        "You can give up to {wording.lines(min(request.lines, request.giver.room.spare()))}. You can't take them back."
      </p>
      <Field label="Lines to give" name="lines" value={edit @lines} inputmode="numeric" required/>
      <Trade from={request.giver} to={request.asker} lines={@lines}/>
      <label>"A reply, if any" <textarea name="note"></textarea></label>
      <FormButtons label="Give them" on.cancel={on.close()}/>
    </form>
  </FormDialog>
}

pub view DeclineForm(request: ShownRequest, on.close) {
  <FormDialog title="Keep your lines" on.close={on.close()}>
    <form on.submit={await Server.requests.decline(request.id, form)}>
      <label>"A reply, if any" <textarea name="note"></textarea></label>
      <FormButtons label="Decline" on.cancel={on.close()}/>
    </form>
  </FormDialog>
}

pub view HandBackForm(request: ShownRequest, given: Lines, on.close) {
  var lines: Lines? = given

  <FormDialog title="Hand lines back to {request.giver.span.label()}" on.close={on.close()}>
    <form
      on.submit={
        // allow(unchecked-edit): a gift never changes, and is only handed back once.
        await Server.requests.hand_back(request.id, form)
        toasts.show("The lines have gone back.", kind: :success)
      }
    >
      <p>
        "The gift was {wording.lines(given)}. It can only be handed back once, so handing back a part of it settles it."
      </p>
      if why_not_hand_back(request.asker, given) is some(warning) {
        <p class="alert warning">{warning}</p>
      }
      <Field
        label="Lines to hand back"
        name="lines"
        value={edit @lines}
        inputmode="numeric"
        required
      />
      if @lines is some(lines) and lines <= given {
        <Trade from={request.asker} to={request.giver} lines={lines}/>
      }
      <FormButtons label="Hand them back" on.cancel={on.close()}/>
    </form>
  </FormDialog>
}

// What moving these lines would do to each stretch.
view Trade(from: ShownStretch, to: ShownStretch, lines: Lines?) {
  moved = lines else return

  if moved > from.room.spare() { return }
  <div class="trade" role="status">
    <Side stretch={from} after={from.room.with_extra(-moved)}/>
    <Side stretch={to} after={to.room.with_extra(moved)}/>
  </div>
}

view Side(stretch: ShownStretch, after: Room) {
  <p>
    <b class="headword">{stretch.span.label()}</b>
    if after.average_left() is some(left) {
      " goes from {wording.length(stretch.room.average_left())} to {wording.tenths(left)} lines an entry"
    } else {
      " is finished"
    }
  </p>
  <Forecast room={after}/>
}
