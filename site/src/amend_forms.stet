// What a chief can change about a stretch once its volume is open.
import calls
import ../../share/wording
import ../../src/people
import ../../src/stretches
import ../../src/volumes { ShownStretch }
import ./layout { Field, FormButtons, FormDialog }
import ./parts { name_and_email }

pub view AmendButtons(stretch: ShownStretch) {
  var is_revising = false
  var is_handing_over = false

  <button class="ghost" on.click={@is_revising = true}>"Revise the entries"</button>
  <button class="ghost" on.click={@is_handing_over = true}>"Change the editor"</button>
  if @is_revising {
    <EntriesForm stretch={stretch} on.close={@is_revising = false}/>
  }
  if @is_handing_over {
    <HandoverForm stretch={stretch} on.close={@is_handing_over = false}/>
  }
}

view EntriesForm(stretch: ShownStretch, on.close) {
  live decision = calls.deciding_on(stretch.room.entries)

  <FormDialog title="The entries in {stretch.span.label()}" on.close={on.close()}>
    <form
      on.submit={
        await Server.stretches.revise_entries(stretch.id, @decision.seen, form)
        on.close()
      }
    >
      <p>
        "It has {wording.entries(stretch.room.entries)}, counting those that are written. Its allowance won't change."
      </p>
      <Field label="New number of entries" name="entries" inputmode="numeric" required/>
      <FormButtons label="Save" on.cancel={on.close()}/>
    </form>
  </FormDialog>
}

view HandoverForm(stretch: ShownStretch, on.close) {
  live team = Server.people.list()

  <FormDialog title="A new editor for {stretch.span.label()}" on.close={on.close()}>
    <form
      on.submit={
        await Server.stretches.hand_over(stretch.id, form)
        on.close()
      }
    >
      <p>"The stretch goes with all of its lines, reports and requests."</p>
      if not stretch.is_mine {
        <p>
          "This is for when an editor has left, so first "
          <a href="/people">"disable their account"</a>
          ". For 30 days after the handover, nobody but them can give its lines."
        </p>
      }
      <label>
        "New editor"
        <select name="editor_id" required>
          <option value="">"Choose…"</option>
          for person in (@team else []) if not person.is_disabled {
            <option value={person.id}>{name_and_email(person)}</option>
          }
        </select>
      </label>
      <FormButtons label="Hand it over" on.cancel={on.close()}/>
    </form>
  </FormDialog>
}
