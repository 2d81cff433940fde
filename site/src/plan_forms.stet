// The forms in which a chief sets the terms of a volume and of its stretches.
import editing { Draft }
import router
import ../../share/terms { StretchTerms, VolumeTerms }
import ../../share/wording
import ../../src/people { Person }
import ../../src/plans { Plan, PlannedStretch }
import ./layout { Field, FormButtons, FormDialog }
import ./parts { name_and_email }

pub view NewVolumeForm(on.close) {
  var draft = Draft<VolumeTerms>.blank()

  <FormDialog title="A new volume" on.close={on.close()}>
    <form
      edits={edit @draft}
      key={1}
      on.submit={
        id = await Server.plans.add(form)
        router.push("/plans/{id}")
      }
    >
      <VolumeFields draft={edit @draft}/>
      <FormButtons label="Start the plan" on.cancel={on.close()}/>
    </form>
  </FormDialog>
}

pub view VolumeEditor(plan: Plan, on.close) {
  var draft = Draft.of(plan.terms)

  <FormDialog title="The volume's terms" on.close={on.close()}>
    <form
      edits={edit @draft}
      key={plan.id}
      on.submit={
        await Server.plans.change(plan.id, form)
        on.close()
      }
    >
      <VolumeFields draft={edit @draft}/>
      <FormButtons label="Save" on.cancel={on.close()}/>
    </form>
  </FormDialog>
}

view VolumeFields(edit draft: Draft<VolumeTerms>) {
  <Field label="Title" value={edit @draft.title} placeholder="Volume I: A to E" required/>
  <div class="pair">
    <Field label="Printed lines in all" value={edit @draft.total} inputmode="numeric" required/>
    <Field label="Lines on a page" value={edit @draft.lines_per_page} inputmode="numeric" required/>
    <Field
      label="Minimum lines for an entry"
      value={edit @draft.minimum}
      inputmode="numeric"
      required
    />
    <Field
      label="First month of work"
      value={edit @draft.first_month}
      type="month"
      placeholder="2027-01"
      required
    />
  </div>
  <p class="muted">"The minimum is reserved for each unwritten entry, and can't be given away."</p>
}

pub view NewStretchForm(volume_id: Text, team: List<Person>, lines_left: Int, on.close) {
  var draft = Draft<StretchTerms>.blank()

  <FormDialog title="A new stretch" on.close={on.close()}>
    <form
      edits={edit @draft}
      key={volume_id}
      on.submit={
        _ = await Server.plans.add_stretch(volume_id, form)
        on.close()
      }
    >
      <StretchFields draft={edit @draft} team={team} available={lines_left}/>
      <FormButtons label="Add" on.cancel={on.close()}/>
    </form>
  </FormDialog>
}

pub view StretchEditor(stretch: PlannedStretch, team: List<Person>, lines_left: Int, on.close) {
  var draft = Draft.of(stretch.terms)

  <FormDialog title={stretch.terms.span.label()} on.close={on.close()}>
    <form
      edits={edit @draft}
      key={stretch.id}
      on.submit={
        await Server.plans.change_stretch(stretch.id, form)
        on.close()
      }
    >
      <StretchFields draft={edit @draft} team={team} available={lines_left + stretch.terms.lines}/>
      <FormButtons label="Save" on.cancel={on.close()}/>
    </form>
  </FormDialog>
}

view StretchFields(edit draft: Draft<StretchTerms>, team: List<Person>, available: Int) {
  <div class="pair">
    <Field label="From" value={edit @draft.span.first} placeholder="A" required/>
    <Field label="Through" value={edit @draft.span.last} placeholder="Bl" required/>
  </div>
  <label>
    "Editor"
    <select value={edit @draft.editor_id} required>
      <option value="">"Choose…"</option>
      for person in team if not person.is_disabled or person.id == @draft.editor_id.text() {
        <option value={person.id}>{name_and_email(person)}</option>
      }
    </select>
  </label>
  <div class="pair">
    <Field label="Number of entries" value={edit @draft.entries} inputmode="numeric" required/>
    <Field label="Allowance in lines" value={edit @draft.lines} inputmode="numeric" required/>
  </div>
  <p class="muted">"The other stretches leave {wording.lines(max(0, available))}."</p>
}
