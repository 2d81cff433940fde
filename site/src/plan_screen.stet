// Where a chief shares out a volume's lines, and then opens it.
import calls
import fields
import icons { Icon }
import router
import extra/data_table
import widgets/dialog
import ../../share/room { Tally }
import ../../share/terms { StretchTerms }
import ../../share/wording
import ../../src/people { Person }
import ../../src/plans { Plan, PlannedStretch }
import ./layout { Shell, Stat }
import ./plan_forms { NewStretchForm, StretchEditor, VolumeEditor }

fn lines_left(plan: Plan) -> Int { plan.terms.total - plan.stretches.sum(it => it.terms.lines) }

view PlanScreen(id: Text) at "/plans/{id}" in Shell {
  live plan = await Server.plans.get(id)
  live team = await Server.people.list()
  live decision = calls.deciding_on(@plan)
  var is_editing = false
  var is_adding = false

  fn open() {
    detail = "Its total is then fixed, and only a stretch's own editor can give its lines away."
    if not await dialog.confirm("Open {@plan.terms.title}?", detail, accept: "Open it") { return }
    await Server.plans.open(@decision.seen)
    router.replace("/volumes/{id}")
  }

  <title>{@plan.terms.title}</title>
  <header>
    <hgroup>
      <h1>{@plan.terms.title}</h1>
      <p>"Only chiefs see this plan. Share out every line, and then open it to the editors."</p>
    </hgroup>
    if @plan.stretches.is_empty() {
      <button
        class="ghost"
        on.click={
          await Server.plans.delete(id)
          router.replace("/volumes")
        }
      >
        "Delete the plan"
      </button>
    }
    <button on.click={@is_editing = true}>"Edit the terms"</button>
    <button class="primary" disabled={lines_left(@plan) != 0} on.click={await open()}>
      "Open the volume"
    </button>
  </header>
  <PlanStats plan={@plan}/>
  <section>
    <header>
      <h2>"Stretches"</h2>
      <button on.click={@is_adding = true}><Icon name={icons.plus}/>"Add a stretch"</button>
    </header>
    if @team.size == 1 {
      <p class="muted">
        <a href="/people">"Invite your editors"</a> " first, so that you can give them stretches."
      </p>
    }
    <PlanTable plan={@plan} team={@team}/>
  </section>
  if @is_editing {
    <VolumeEditor plan={@plan} on.close={@is_editing = false}/>
  }
  if @is_adding {
    <NewStretchForm
      volume_id={id}
      team={@team}
      lines_left={lines_left(@plan)}
      on.close={@is_adding = false}
    />
  }
}

view PlanStats(plan: Plan) {
  live left = lines_left(plan)

  <dl class="stats">
    <Stat
      label="Lines in all"
      figure={plan.terms.total.with_commas()}
      note={wording.pages(plan.terms.total, plan.terms.lines_per_page)}
    />
    <Stat
      label="Entries"
      figure={plan.stretches.sum(it => it.terms.entries).with_commas()}
      note="{wording.lines(plan.terms.minimum)} reserved for each"
    />
    <Stat
      label={if @left < 0 { "Lines too many" } else { "Lines to share out" }}
      figure={@left.abs().with_commas()}
      note={wording.pages(@left.abs(), plan.terms.lines_per_page)}
      is_bad={@left < 0}
    />
    <Stat
      label="Work starts"
      figure={wording.month_name(plan.terms.first_month)}
      note="the first month to report"
    />
  </dl>
}

data Row { id: Text, span: Text, editor: Text, entries: Int, lines: Int, average: Int }

Row is fields.Fields

fn row_for(stretch: PlannedStretch, team: [Person]) -> Row {
  StretchTerms { span, editor_id, entries, lines } = stretch.terms
  editor = team.first_where(it => it.id == editor_id)?.name else ""
  average = Tally { entries, lines }.average() else panic("a stretch has at least one entry")
  Row { id: stretch.id, span: span.label(), editor, entries, lines, average }
}

view PlanTable(plan: Plan, team: List<Person>) {
  var editing_id: Text? = none
  live columns = [
    data_table.column("span", "Stretch"),
    data_table.column("editor", "Edited by"),
    data_table.column("entries", "Entries"),
    data_table.column("lines", "Allowance"),
    data_table.column("average", "Lines an entry"),
    data_table.actions_column("Actions", width: 104),
  ]
  live rows = plan.stretches.map(it => row_for(it, team))
  live table = data_table.table(@rows, row => row.id, @columns, is_paged: false)

  <data_table.Table
    table={@table}
    label="Stretches"
    empty="Divide the alphabet into stretches, one for each editor."
  >
    view cell(row, field) {
      match field {
        "span" => <b class="headword">{row.span}</b>
        "entries" => "{row.entries.with_commas()}"
        "lines" => "{row.lines.with_commas()}"
        "average" => "{wording.tenths(row.average)}"
        "actions" => {
          if plan.stretches.first_where(it => it.id == row.id) is some(stretch) {
            <RowButtons stretch={stretch} on.change={@editing_id = row.id}/>
          }
        }
        else => "{@table.cell_text(row, field)}"
      }
    }
  </data_table.Table>
  if plan.stretches.first_where(it => it.id == @editing_id) is some(edited) {
    <StretchEditor
      stretch={edited}
      team={team}
      lines_left={lines_left(plan)}
      on.close={@editing_id = none}
    />
  }
}

view RowButtons(stretch: PlannedStretch, on.change) {
  live decision = calls.deciding_on(stretch)
  live span = stretch.terms.span.label()

  <button class="ghost icon small" aria-label="Edit {@span}" on.click={on.change()}>
    <Icon name={icons.pencil}/>
  </button>
  <button
    class="ghost icon small"
    aria-label="Remove {@span}"
    on.click={
      if await dialog.confirm("Remove {@span}?", accept: "Remove", is_destructive: true) {
        await Server.plans.remove_stretch(@decision.seen)
      }
    }
  >
    <Icon name={icons.trash}/>
  </button>
}
