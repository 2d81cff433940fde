// The forms in which a chief proposes that a stretch be passed on, and its editor agrees.
import widgets/toasts
import ../../share/room { Room }
import ../../share/split {
  Split, entries_fault, fewest_lines, most_lines, size_fault, split_rooms, suggested_lines,
}
import ../../share/terms { Entries, Lines }
import ../../share/wording
import ../../src/proposals { ShownProposal }
import ../../src/volumes { ShownStretch }
import ./amend_forms { EditorField }
import ./figures { Forecast }
import ./layout { Field, FormButtons, FormDialog }

const whole_goes = "The stretch goes with all of its lines, reports and requests."

pub view ProposeButton(stretch: ShownStretch) {
  var is_open = false

  <button class="ghost" on.click={@is_open = true}>"Propose passing it on"</button>
  if @is_open {
    <ProposalForm stretch={stretch} on.close={@is_open = false}/>
  }
}

view ProposalForm(stretch: ShownStretch, on.close) {
  var is_split = false

  <FormDialog title="Pass on {stretch.span.label()}" on.close={on.close()}>
    <form
      on.submit={
        // allow(unchecked-edit): this only adds a proposal.
        _ = await Server.proposals.propose(stretch.id, form)
        toasts.show("Your proposal is with {stretch.editor}.", kind: :success)
        on.close()
      }
    >
      <div class="segmented" role="group" aria-label="How much goes">
        <button type="button" aria-pressed={not @is_split} on.click={@is_split = false}>
          "All of it"
        </button>
        <button type="button" aria-pressed={@is_split} on.click={@is_split = true}>"A part"</button>
      </div>
      <EditorField name="successor_id"/>
      if @is_split { <SplitFields room={stretch.room}/> } else { <p>{whole_goes}</p> }
      <p class="muted">"Nothing changes until {stretch.editor} agrees."</p>
      <FormButtons label="Propose" on.cancel={on.close()}/>
    </form>
  </FormDialog>
}

view SplitFields(room: Room) {
  var entries: Entries? = none
  var lines: Lines? = none
  var suggestion: Lines? = none

  // The lines follow the entries until the chief enters others.
  fn suggest() {
    is_following = @lines is none or @lines == @suggestion
    @suggestion = lines_to_offer(room, @entries)
    if is_following { @lines = @suggestion }
  }

  <div class="pair">
    <Field label="Staying, from" name="split.kept.first" required/>
    <Field label="Staying, through" name="split.kept.last" required/>
    <Field label="Going, from" name="split.passed.first" required/>
    <Field label="Going, through" name="split.passed.last" required/>
    <Field
      label="Entries that go"
      name="split.entries"
      value={edit @entries}
      on.input={suggest()}
      inputmode="numeric"
      required
    />
    <Field
      label="Lines that go"
      name="split.lines"
      value={edit @lines}
      inputmode="numeric"
      required
    />
  </div>
  <div class="stack" role="status">
    if @entries is some(entries) {
      <p class="range">{range(room, entries)}</p>
      if @lines is some(lines) and entries_fault(room, entries) is none {
        <Parts room={room} entries={entries} lines={lines} kept="Staying" passed="Going"/>
      }
    }
  </div>
}

fn lines_to_offer(room: Room, entries: Entries?) -> Lines? {
  Lines.of(try suggested_lines(room, try entries))
}

fn range(room: Room, entries: Entries) -> Text {
  if entries_fault(room, entries) is some(fault) { return fault }
  suggested = suggested_lines(room, entries) else panic("these entries can go")
  (fewest, most) = (fewest_lines(room, entries), most_lines(room, entries))
  "From {fewest.with_commas()} to {wording.lines(most)} can go. Suggested: {suggested.with_commas()}."
}

pub view AgreeForm(title: Str, proposal: ShownProposal, on.close) {
  <FormDialog title={title} on.close={on.close()}>
    <form
      on.submit={
        await Server.proposals.agree(proposal.id)
        toasts.show("It has been passed on.", kind: :success)
      }
    >
      if proposal.split is some(split) {
        <ProposedParts proposal={proposal} split={split}/>
        <p>"Your reports and requests stay with {split.kept.label()}."</p>
      } else {
        <p>{whole_goes}</p>
      }
      <p>"You can't take it back, and your agreement goes in the history."</p>
      <FormButtons label="Pass it on" on.cancel={on.close()}/>
    </form>
  </FormDialog>
}

pub view ProposedParts(proposal: ShownProposal, split: Split) {
  <Parts
    room={proposal.stretch.room}
    entries={split.entries}
    lines={split.lines}
    kept={split.kept.label()}
    passed={split.passed.label()}
  />
}

// What a split would leave each part with as the stretch now stands, or why it would be refused.
view Parts(room: Room, entries: Entries, lines: Lines, kept: Str, passed: Str) {
  if split_rooms(room, entries, lines) is some((stays, goes)) {
    <div class="trade">
      <Part label={kept} room={stays}/>
      <Part label={passed} room={goes}/>
    </div>
  } else if size_fault(room, entries, lines) is some(fault) {
    <p class="alert warning">{fault}</p>
  }
}

view Part(label: Str, room: Room) {
  <p>
    <b class="headword">"{label}:"</b>
    " {wording.entries(room.entries)} and {wording.lines(room.allowance)}, "
    if room.average_left() is some(left) {
      "with an average left of {wording.tenths(left)}"
    } else {
      "with nothing left to write"
    }
  </p>
  <Forecast room={room}/>
}
