// The form in which a chief proposes that a stretch be passed on.
import widgets/toasts
import ../../src/proposals
import ../../src/volumes { ShownStretch }
import ./amend_forms { EditorField }
import ./layout { FormButtons, FormDialog }

pub view ProposeButton(stretch: ShownStretch) {
  var is_open = false

  <button class="ghost" on.click={@is_open = true}>"Propose passing it on"</button>
  if @is_open { <ProposalForm stretch={stretch} on.close={@is_open = false}/> }
}

view ProposalForm(stretch: ShownStretch, on.close) {
  <FormDialog title="Pass on {stretch.span.label()}" on.close={on.close()}>
    <form
      on.submit={
        _ = await Server.proposals.propose(stretch.id, split: none, form)
        toasts.show("Your proposal is with {stretch.editor}.", kind: :success)
        on.close()
      }
    >
      <p>"The stretch goes with all of its lines, reports and requests."</p>
      <EditorField name="successor_id"/>
      <p class="muted">"Nothing changes until {stretch.editor} agrees."</p>
      <FormButtons label="Propose" on.cancel={on.close()}/>
    </form>
  </FormDialog>
}
