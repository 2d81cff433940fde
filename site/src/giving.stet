// How each screen says what stops a stretch from giving. share/giving.stet decides what does.
import ../../share/giving { Giver, spare_fault }
import ../../share/terms { Lines }
import ../../share/wording
import ../../src/volumes { ShownStretch }

pub fn as_giver(stretch: ShownStretch) -> Giver {
  ShownStretch { span, room, waits_until, due, .. } = stretch
  Giver { span, room, waits_until, due }
}

pub view WaitNotice(stretch: ShownStretch) {
  if as_giver(stretch).wait_fault() is some(text) { <p class="alert warning">{text}</p> }
}

// In the volume's table.
pub view CanGive(stretch: ShownStretch) {
  <span>
    {as_giver(stretch).most_to_give().with_commas()}
    if stretch.due is not none { " " <small class="due">"Report due"</small> }
  </span>
}

// In the form for asking.
pub fn can_give(stretch: ShownStretch) -> Text {
  if stretch.waits_until is some(end) { return "Can give nothing until {wording.moment(end)}" }
  "Can give {as_giver(stretch).most_to_give().with_commas()}"
}

// In place of a request's button for giving, or none if there can be one. The request has its own
// `WaitNotice`, which says until when.
pub fn why_not_give(stretch: ShownStretch) -> Text? {
  match as_giver(stretch).delays().first() {
    some(:wait(_)) => "You can't give yet."
    some(:report_due(month)) => wording.report_first(month)
    none => if stretch.room.spare() == 0 { "You have none to spare." } else { none }
  }
}

// In the form for handing back, or none if the whole gift can go.
pub fn why_not_hand_back(stretch: ShownStretch, given: Lines) -> Text? {
  as_giver(stretch).delay_fault() else spare_fault(stretch.room, given)
}

// Under a proposal to split. This names every delay, and not just the first.
pub view SplitDelays(stretch: ShownStretch) {
  for i, delay in as_giver(stretch).delays() key i {
    match delay {
      :wait(_) => <WaitNotice stretch={stretch}/>
      :report_due(month) => <p class="alert warning">
        "It can't be split until its report for {wording.month_name(month)} is handed in."
      </p>
    }
  }
}
