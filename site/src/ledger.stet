// Shows how a stretch's allowance, and the lines that it can give, are arrived at.
import ../../share/wording
import ../../src/stretches { StretchInVolume }
import ./giving { WaitNotice, as_giver }

pub view Ledger(found: StretchInVolume) {
  StretchInVolume { stretch, is_part, given, received, passed, .. } = found
  live room = found.stretch.room

  <dl class="ledger">
    if is_part {
      <Line label="Passed to it in a split" lines={stretch.allotted}/>
    } else if given > 0 or received > 0 or passed > 0 {
      <Line label="Allotted by the chief" lines={stretch.allotted}/>
    }
    if given > 0 {
      <Line label="Given to colleagues" lines={-given}/>
    }
    if received > 0 {
      <Line label="Gained from colleagues" lines={received}/>
    }
    if passed > 0 {
      <Line label="Passed on by splitting" lines={-passed}/>
    }
    <Line label="Allowance" lines={@room.allowance} is_total={true}/>
    <Line label="Used, in {wording.entries(@room.accepted.entries)}" lines={-@room.accepted.lines}/>
    <Line label="Handed in, not yet accepted" lines={-@room.pending.lines}/>
    <Line
      label="Reserved: {@room.minimum} each for {wording.entries(@room.entries_left())}"
      lines={-@room.reserved()}
    />
    <Line
      label="The most that can be given"
      lines={as_giver(stretch).most_to_give()}
      is_total={true}
    />
  </dl>
  <WaitNotice stretch={stretch}/>
}

view Line(label: Str, lines: Int, is_total: Bool = false) {
  <div class.total={is_total}>
    <dt>{label}</dt>
    <dd class="number">"{if lines < 0 { "−" } else { "" }}{lines.abs().with_commas()}"</dd>
  </div>
}
