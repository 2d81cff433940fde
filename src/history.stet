// What has changed in a volume since it was opened, for the whole team to read.
import server/backend { User }
import ../share/wording { month_name }
import ./access { Gift }
import ./account { name_of }
import ./rows { Amendment, Closing, Correction, HandBack, Proposal, Reversal }
import ./state { State }

pub data Event { key id: Text, at: Moment, stretch_ids: List<Text>, text: Text }

// The newest comes first.
export query list(user: User, db: State, volume_id: Text) -> List<Event> {
  _ = access.volume(db, user, volume_id)
  var events = access.corrections(db, volume_id).map(((id, it)) => correction_event(db, id, it))
  stretch_ids = access.stretch_ids(db, volume_id)
  labels = Labels(db, stretch_ids)
  for stretch_id in stretch_ids {
    for gift in access.gifts_from(db, stretch_id) {
      events.push(gift_event(db, labels, stretch_id, gift))
      if gift.handed_back is some(back) {
        events.push(hand_back_event(db, labels, stretch_id, gift.asker_id, back))
      }
    }

    for (id, amendment) in access.amendments(db, stretch_id) {
      events.push(amendment_event(db, labels, stretch_id, id, amendment))
    }

    for (id, reversal) in access.reversals(db, stretch_id) {
      events.push(reversal_event(db, labels, id, reversal))
    }

    for (closing, proposal) in access.agreements(db, stretch_id) {
      events.push(agreement_event(db, closing, proposal))
    }
  }

  events.sorted_by(it => (it.at.ms(), it.id[..])).reversed()
}

export query of_stretch(user: User, db: State, id: Text) -> List<Event> {
  (stretch, _) = access.stretch(db, id)
  list(user, db, stretch.volume_id).filter(it => it.stretch_ids.has(id))
}

fn correction_event(db: State, id: Str, correction: Correction) -> Event {
  Correction { chief_id, at, was, became } = correction
  var changes = List<Text>()
  if was.title != became.title { changes.push("title from “{was.title}” to “{became.title}”") }
  if was.first_month != became.first_month {
    changes.push(
      "first month from {month_name(was.first_month)} to {month_name(became.first_month)}"
    )
  }

  text = "{name_of(db, chief_id)} corrected the volume's {changes.join(", and its ")}."
  Event { id, at, stretch_ids: [], text }
}

fn gift_event(db: State, labels: Labels, giver_id: Str, gift: Gift) -> Event {
  Gift { id, asker_id, lines, author_id, at, .. } = gift
  (from, to) = (labels.at(id, giver_id), labels.at(id, asker_id))
  var text = "{name_of(db, author_id)} gave {wording.lines(lines)} from {from} to {to}."
  text.add(earlier_editor_mark(db, author_id, giver_id, from))
  Event { id, at, stretch_ids: [giver_id, asker_id], text }
}

fn hand_back_event(
  db: State,
  labels: Labels,
  giver_id: Str,
  asker_id: Str,
  back: HandBack,
) -> Event {
  HandBack { id, lines, editor_id, at } = back
  (from, to) = (labels.at(id, asker_id), labels.at(id, giver_id))
  var text = "{name_of(db, editor_id)} handed back {wording.lines(lines)} from {from} to {to}."
  text.add(earlier_editor_mark(db, editor_id, asker_id, from))
  Event { id, at, stretch_ids: [giver_id, asker_id], text }
}

// People choose their own names, so the name alone could pass for the present editor's.
fn earlier_editor_mark(db: State, user_id: Str, stretch_id: Str, label: Str) -> Text {
  if db.is_editor(user_id, stretch_id) { "" } else { " That was an earlier editor of {label}." }
}

fn amendment_event(
  db: State,
  labels: Labels,
  stretch_id: Str,
  id: Str,
  amendment: Amendment,
) -> Event {
  (chief, span) = (name_of(db, amendment.chief_id), labels.at(id, stretch_id))
  text = match amendment.change {
    :entries(was, became) =>
      "{chief} changed {span} from {was.with_commas()} to {wording.entries(became)}."
    :editor(was, became) =>
      "{chief} handed {span} from {name_of(db, was)} to {name_of(db, became)}."
  }

  Event { id, at: amendment.at, stretch_ids: [stretch_id], text }
}

fn reversal_event(db: State, labels: Labels, id: Str, reversal: Reversal) -> Event {
  Reversal { chief_id, at, stretch_id, month, figures } = reversal
  report = "{labels.at(id, stretch_id)}'s report for {month_name(month)}"
  totals = "{wording.entries(figures.entries)} in {wording.lines(figures.lines)}"
  text = "{name_of(db, chief_id)} returned {report}, which had been accepted with {totals}."
  Event { id, at, stretch_ids: [stretch_id], text }
}

fn agreement_event(db: State, closing: Closing, proposal: Proposal) -> Event {
  Proposal { stretch_id, span, chief_id, editor_id, successor_id, .. } = proposal
  (chief, editor, successor) =
    (name_of(db, chief_id), name_of(db, editor_id), name_of(db, successor_id))
  Closing { id, at, .. } = closing
  split = proposal.split else {
    text =
      "{chief} proposed that {span.label()} pass from {editor} to {successor}, and {editor} agreed."
    return Event { id, at, stretch_ids: [stretch_id], text }
  }

  agreement = "{chief} proposed that {span.label()} be split, and {editor} agreed."
  parts = "{editor} kept {split.kept.label()}, and {successor} took {split.passed.label()}"
  amounts = "{wording.entries(split.entries)} and {wording.lines(split.lines)}"
  Event { id, at, stretch_ids: [stretch_id, id], text: "{agreement} {parts}, with {amounts}." }
}

// The letters that a stretch had until its agreement with this id, or that it has now.
data Label { text: Text, until: Text? }

// Each stretch's labels, oldest first, so that an event can keep the letters that it had then.
type Labels { by_stretch: Map<Text, List<Label>> }

fn Labels.new(db: State, stretch_ids: [Text]) -> Labels {
  by_stretch = Map.of(stretch_ids, id => {
    var labels = access.agreements(db, id)
      .map(((closing, proposal)) => Label { text: proposal.span.label(), until: closing.id })
    labels.push(Label { text: access.stretch(db, id).0.span.label(), until: none })
    (copy id, labels)
  })

  Labels { by_stretch }
}

fn Labels.at(self, event_id: Str, stretch_id: Str) -> Text {
  labels = @by_stretch.get(stretch_id) else panic("an event stays within one volume")
  labels[labels.partition_point(it => it.until is some(id) and id < event_id)].text
}
