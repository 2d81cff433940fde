// Asking a colleague for lines, and handing them back. A request holds nothing back, so what can be
// spared is worked out again when it's answered. Neither it nor its answer is ever edited, so
// answering and handing back need only its id.
import calls
import server/backend { Now, Tx, User }
import ../share/terms { Lines, Note }
import ../share/wording
import ./access
import ./account
import ./giving
import ./rules/quotas { max_monthly_requests }
import ./reports { ShownRemark, shown_remark }
import ./rows { Answer, HandBack, Remark, Request, Stretch, Verdict, lines_given }
import ./state { State }
import ./volumes { ShownStretch, shown_stretch }

pub data ShownAnswer { verdict: Verdict, remark: ShownRemark }

pub data ShownRequest {
  key id: Text,
  asker: ShownStretch,
  giver: ShownStretch,
  lines: Lines,
  reason: ShownRemark,
  answer: ShownAnswer?,
  handed_back: Lines?,
}

export query list(user: User, db: State, now: Now, stretch_id: Text) -> List<ShownRequest> {
  access.requests(db, user, stretch_id).map(((id, saved)) => ShownRequest {
    id,
    asker: shown_stretch(db, user, now, saved.asker_id),
    giver: shown_stretch(db, user, now, saved.giver_id),
    lines: saved.lines,
    reason: shown_remark(db, saved.reason),
    answer: saved.answer.map(it => ShownAnswer {
      verdict: it.verdict,
      remark: shown_remark(db, it.remark),
    }),
    handed_back: saved.handed_back?.lines,
  })
}

export mutation ask(
  user: User,
  edit db: State,
  edit tx: Tx,
  asker_id: Text,
  giver_id: Text,
  lines: Lines,
  reason: Note,
) -> Text {
  (asker, _) = access.own_stretch(db, user, asker_id)
  (giver, volume) = access.stretch(db, giver_id)
  if asker_id == giver_id or asker.volume_id != giver.volume_id {
    fail calls.invalid("Choose another stretch of the same volume.")
  }

  giving.check_can_be_asked(db, giver_id, giver, volume, tx.now)
  name = account.name_of(db, giver.editor_id)
  if db.requests.find(it => it.open, (asker_id, giver_id)) is not none {
    fail calls.invalid("{name} hasn't answered your last request. Withdraw that to ask again.")
  }

  spare = giver.room(volume).spare()
  if lines > spare {
    fail calls.invalid("{name} has {wording.lines(spare)} to spare.", field: "lines")
  }

  request = Request { asker_id, giver_id, lines, reason: signed(tx, reason) }
  if db.requests.count_by(it => it.monthly, request.monthly_key()) >= max_monthly_requests {
    fail calls.invalid(
      "You've asked {giver.span.label()} {max_monthly_requests} times this month, which is the limit."
    )
  }

  id = tx.new_id()
  db.requests.insert(id, request)
  id
}

// An editor may give fewer lines than were asked for.
export mutation give(user: User, edit db: State, edit tx: Tx, id: Text, lines: Lines, note: Note) {
  // What's recorded, and so by the rules what moves, is the amount that the editor agreed to.
  claim if succeeds { db.requests.row(id)?.answer?.verdict == some(:given(lines)) }

  request = access.open_request(db, user, id)
  (giver, volume) = access.own_stretch(db, user, request.giver_id)
  (asker, _) = access.stretch(db, request.asker_id)
  if asker.volume_id != giver.volume_id { panic("a request stays within one volume") }
  giving.check_no_delay(db, request.giver_id, giver, volume, tx.now)
  too_many = "They only asked for {wording.lines(request.lines)}."
  giving.check_amount(giver.room(volume), lines, most: request.lines, too_many)

  db.stretches.put(request.giver_id, Stretch { ..giver, given: giver.given + lines })
  db.stretches.put(request.asker_id, Stretch { ..asker, received: asker.received + lines })
  db.requests.put(id, answered(edit tx, request, :given(lines), note))
}

export mutation decline(user: User, edit db: State, edit tx: Tx, id: Text, note: Note) {
  // The rules take any act of the giver's for consent, so they alone would let this give lines.
  claim if succeeds { db.requests.row(id)?.answer?.verdict == some(:declined) }

  request = access.open_request(db, user, id)
  _ = access.own_stretch(db, user, request.giver_id)
  db.requests.put(id, answered(edit tx, request, :declined, note))
}

export mutation withdraw(user: User, edit db: State, edit tx: Tx, id: Text) {
  claim if succeeds { db.requests.row(id)?.answer?.verdict == some(:withdrawn) }

  request = access.open_request(db, user, id)
  _ = access.own_stretch(db, user, request.asker_id)
  db.requests.put(id, answered(edit tx, request, :withdrawn, ""))
}

// The request keeps its stretches' ids, so after a split the lines move between the parts that
// stayed.
export mutation hand_back(user: User, edit db: State, edit tx: Tx, id: Text, lines: Lines) {
  // What's recorded, and so by the rules what moves, is the amount that the editor entered.
  claim if succeeds { db.requests.row(id)?.handed_back?.lines == lines }

  request = access.gift_to_hand_back(db, user, id)
  (asker, volume) = access.stretch(db, request.asker_id)
  (giver, _) = access.stretch(db, request.giver_id)
  if asker.volume_id != giver.volume_id { panic("a request stays within one volume") }
  giving.check_no_delay(db, request.asker_id, asker, volume, tx.now)
  given = lines_given(request.answer)
  too_many = "The gift was only {wording.lines(given)}."
  giving.check_amount(asker.room(volume), lines, most: given, too_many)

  db.stretches.put(request.asker_id, Stretch { ..asker, received: asker.received - lines })
  db.stretches.put(request.giver_id, Stretch { ..giver, given: giver.given - lines })
  handed_back = HandBack { id: tx.new_id(), lines, editor_id: tx.user_id, at: tx.now }
  db.requests.put(id, Request { ..request, handed_back })
}

fn signed(tx: Tx, text: Note) -> Remark { Remark { author_id: tx.user_id, at: tx.now, text } }

fn answered(edit tx: Tx, request: Request, verdict: Verdict, note: Note) -> Request {
  Request { ..request, answer: Answer { verdict, remark: signed(tx, note), id: tx.new_id() } }
}
