// What a chief can change about a volume or a stretch once the volume is open.
import calls
import editing { Draft }
import ../../share/wording
import ../../src/people
import ../../src/stretches
import ../../src/volumes { ShownStretch, ShownVolume }
import ./layout { Field, FormButtons, FormDialog }
import ./parts { name_and_email }

pub view CorrectButton(volume: ShownVolume) {
  var is_open = false

  <button class="ghost" on.click={@is_open = true}>"Correct the volume"</button>
  if @is_open {
    <HeadingForm volume={volume} on.close={@is_open = false}/>
  }
}

view HeadingForm(volume: ShownVolume, on.close) {
  var draft = Draft.of(volume.terms.heading())

  <FormDialog title="Correct the volume" on.close={on.close()}>
    <form
      edits={edit @draft}
      key={volume.id}
      on.submit={
        await Server.volumes.correct(volume.id, form)
        on.close()
      }
    >
      <Field label="Title" value={edit @draft.title} required/>
      <Field
        label="First month of work"
        value={edit @draft.first_month}
        type="month"
        placeholder="2027-01"
        required
      />
      <p class="muted">
        "The old and new values go in the history. The volume's other terms are fixed."
      </p>
      <FormButtons label="Save" on.cancel={on.close()}/>
    </form>
  </FormDialog>
}

pub view AmendButtons(stretch: ShownStretch) {
  var is_revising = false
  var is_handing_over = false

  <button class="ghost" on.click={@is_revising = true}>"Revise the entries"</button>
  <button class="ghost" on.click={@is_handing_over = true}>"Change the editor"</button>
  if @is_revising {
    <EntriesForm stretch={stretch} on.close={@is_revising = false}/>
  }
  if @is_handing_over {
    <HandoverForm stretch={stretch} on.close={@is_handing_over = false}/>
  }
}

view EntriesForm(stretch: ShownStretch, on.close) {
  live decision = calls.deciding_on(stretch.room.entries)

  <FormDialog title="The entries in {stretch.span.label()}" on.close={on.close()}>
    <form
      on.submit={
        await Server.stretches.revise_entries(stretch.id, @decision.seen, form)
        on.close()
      }
    >
      <p>
        "It has {wording.entries(stretch.room.entries)}, counting those that are written. Its allowance won't change."
      </p>
      <Field label="New number of entries" name="entries" inputmode="numeric" required/>
      <FormButtons label="Save" on.cancel={on.close()}/>
    </form>
  </FormDialog>
}

view HandoverForm(stretch: ShownStretch, on.close) {
  <FormDialog title="A new editor for {stretch.span.label()}" on.close={on.close()}>
    <form
      on.submit={
        await Server.stretches.hand_over(stretch.id, form)
        on.close()
      }
    >
      <p>"The stretch goes with all of its lines, reports and requests."</p>
      if not stretch.is_mine {
        <p>
          "This is for when an editor has left, so first "
          <a href="/people">"disable their account"</a>
          ". For 30 days after the handover, nobody but them can give its lines."
        </p>
        <p>"If they're still on the team, propose passing it on instead."</p>
      }
      <EditorField name="editor_id"/>
      <FormButtons label="Hand it over" on.cancel={on.close()}/>
    </form>
  </FormDialog>
}

pub view EditorField(...select) {
  live team = Server.people.list()

  <label>
    "New editor"
    <select required ...>
      <option value="">"Choose…"</option>
      for person in (@team else []) if not person.is_disabled {
        <option value={person.id}>{name_and_email(person)}</option>
      }
    </select>
  </label>
}
