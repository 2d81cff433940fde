// The volume seen from its edge. Each stretch is as wide as its allowance, and fills up from the
// bottom, so equal areas are equal numbers of lines.
import ../../share/wording
import ../../src/volumes { ShownStretch }
import ./figures { forecast }
import ./parts { percent }

// The drawing has room above the line for an overrun of this many percent.
const headroom = 50.0

pub view ForeEdge(stretches: List<ShownStretch>) {
  <figure>
    <div class="edge">
      for stretch in stretches { <Gathering stretch={stretch}/> }
    </div>
    <figcaption class="legend">
      <span><i class="fill-used"></i>"Accepted"</span>
      <span><i class="fill-coming"></i>"To come, at the current pace"</span>
      <span><i class="fill-over"></i>"Won't fit"</span>
      <span><i class="fill-free"></i>"Left empty"</span>
    </figcaption>
  </figure>
}

view Gathering(stretch: ShownStretch) {
  live room = stretch.room
  live used = min(100.0, percent(@room.accepted.lines, @room.allowance))
  live projected = percent(@room.projected(), @room.allowance)
  live outcome = forecast(@room.accepted, @room.overrun())
  live summary =
    "{stretch.span.label()}, {stretch.editor}: {wording.lines(@room.allowance)}. {@outcome}."

  <a
    href="/stretches/{stretch.id}"
    style.flex-grow={@room.allowance}
    aria-label={@summary}
    data-tip={@summary}
  >
    <span class="leaves fill-free">
      <i class="fill-coming" style.height="{min(100.0, @projected)}%"></i>
      <i class="fill-used" style.height="{@used}%"></i>
      <i
        class="fill-over"
        class.off-scale={@projected > 100.0 + headroom}
        style.height="{(@projected - 100.0).clamp(0.0, headroom)}%"
      ></i>
    </span>
    <b class="thumb" class.mine={stretch.is_mine}>{stretch.span.label()}</b>
  </a>
}
