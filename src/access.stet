// Who may see and do what. Queries and mutations get their rows from these functions, and don't
// test the user themselves. What only a chief may do takes `Staff` in place of `User`.
import calls
import server/backend { Staff, User }
import server/private_rows { Private }
import ../share/wording
import ./roles
import ./rows {
  Amendment, Closing, Correction, HandBack, Proposal, Remark, Report, Request, Reversal, Stretch,
  Volume,
}
import ./state { State }

pub fn is_chief(user: User) -> Bool { roles.is_chief(user.role) }

// ## Volumes

fn may_see(user: User, saved: Volume) -> Bool { saved.is_open or is_chief(user) }

// The volumes that the user may see, with their ids, newest first.
pub fn volumes(db: State, user: User) -> List<(Text, Volume)> {
  db.volumes.all().reversed().to_list().filter(((_, saved)) => may_see(user, saved))
}

pub fn volume(db: State, user: User, id: Str) -> Volume {
  if db.volumes.get(id) is some(saved) and may_see(user, saved) { return saved }
  fail calls.not_found("There's no such volume.")
}

pub fn plan(db: State, _chief: Staff, id: Str) -> Volume {
  saved = db.volumes.get(id) else fail calls.not_found("That plan has been deleted.")
  if saved.is_open {
    fail calls.forbidden("This volume has been opened, so its plan is fixed.")
  }

  saved
}

pub fn volume_to_correct(db: State, _chief: Staff, id: Str) -> Volume {
  if db.volumes.get(id) is some(saved) and saved.is_open { return saved }
  fail calls.not_found("There's no such open volume.")
}

// ## Stretches

pub fn stretch_ids(db: State, volume_id: Str) -> List<Text> {
  if not db.is_open(volume_id) { return [] }
  db.stretches.all_with_key(it => it.volume, volume_id).keys()
}

pub fn planned_stretch(db: State, chief: Staff, id: Str) -> Stretch {
  saved = db.stretches.get(id) else fail calls.not_found("That stretch has been removed.")
  _ = plan(db, chief, saved.volume_id)
  if saved.has_begun() { panic("work only begins once a volume is open") }
  saved
}

// A stretch and its volume. The whole team sees it, but only once the volume is open.
pub fn stretch(db: State, id: Str) -> (Stretch, Volume) {
  if db.stretches.get(id) is some(saved)
      and db.volumes.get(saved.volume_id) is some(its_volume)
      and its_volume.is_open {
    return (saved, its_volume)
  }

  fail calls.not_found("There's no such stretch.")
}

pub fn is_own(user: User, saved: Stretch) -> Bool { saved.editor_id == user.id }

pub fn own_stretch(db: State, user: User, id: Str) -> (Stretch, Volume) {
  (saved, its_volume) = stretch(db, id)
  if not is_own(user, saved) {
    fail calls.forbidden("Only the editor of {saved.span.label()} can do that.")
  }

  (saved, its_volume)
}

// ## Reports

// A stretch's reports, with their ids. The whole team sees their figures.
pub fn reports(db: State, stretch_id: Str) -> List<(Text, Report)> {
  _ = stretch(db, stretch_id)
  db.reports.all_with_key(it => it.stretch, stretch_id).to_list()
}

fn report(db: State, id: Str) -> Report {
  db.reports.get(id) else fail calls.not_found("That report has been withdrawn.")
}

pub fn report_to_decide(db: State, _chief: Staff, id: Str) -> Report { report(db, id) }

pub fn report_to_redo(db: State, user: User, id: Str) -> Report {
  saved = report(db, id)
  _ = own_stretch(db, user, saved.stretch_id)
  if saved.status is :accepted {
    fail calls.forbidden("This report has been accepted. To change it, ask the chief to return it.")
  }

  saved
}

// This is the only way to look inside a remark, as main.stet claims.
pub fn remark(db: State, user: User, stored: Private<Remark>) -> Remark? {
  claim if result is not none {
    user.role >= roles.Role.chief.rank() or db.stretches.row(stored.owner)?.editor_id == user.id
  }

  if not is_chief(user) and not db.is_editor(user.id, stored.owner) { return none }
  stored.read(private_rows.read_as(stored.owner))
}

// ## Requests

fn may_read(db: State, user: User, saved: Request) -> Bool {
  is_chief(user) or db.is_editor(user.id, saved.asker_id) or db.is_editor(user.id, saved.giver_id)
}

// The requests to or from a stretch that the user may read, with their ids, newest first.
pub fn requests(db: State, user: User, stretch_id: Str) -> List<(Text, Request)> {
  db.requests
    .all_with_key(it => it.stretch, stretch_id)
    .reversed()
    .to_list()
    .filter(((_, saved)) => may_read(db, user, saved))
}

fn request(db: State, user: User, id: Str) -> Request {
  if db.requests.get(id) is some(saved) and may_read(db, user, saved) { return saved }
  fail calls.not_found("There's no such request.")
}

// To answer or withdraw it, the user also needs `own_stretch` for their side of it.
pub fn open_request(db: State, user: User, id: Str) -> Request {
  saved = request(db, user, id)
  match saved.answer?.verdict {
    none => saved
    some(:withdrawn) => fail calls.invalid("This request has been withdrawn.")
    some(_) => fail calls.invalid("This request has already been answered.")
  }
}

pub fn gift_to_hand_back(db: State, user: User, id: Str) -> Request {
  saved = request(db, user, id)
  _ = own_stretch(db, user, saved.asker_id)
  if saved.answer?.verdict is not some(:given(_)) {
    fail calls.invalid("No lines were given for this request.")
  }

  if saved.handed_back is some(back) {
    fail calls.invalid(
      "This gift was settled by handing back {wording.lines(back.lines)}, so no more can go back."
    )
  }

  saved
}

// ## Proposals

// A later editor of the stretch doesn't see what was put to an earlier one.
fn may_see_proposal(user: User, saved: Proposal) -> Bool {
  is_chief(user) or saved.editor_id == user.id
}

// A stretch's open proposal, with its id.
pub fn proposal_for(db: State, user: User, stretch_id: Str) -> (Text, Proposal)? {
  (id, saved) = try db.proposals.find(it => it.open, stretch_id)
  if may_see_proposal(user, saved) { (id, saved) } else { none }
}

// Those that the user made and may still see, with their ids, newest first.
pub fn proposals_by(db: State, user: User) -> List<(Text, Proposal)> {
  db.proposals
    .all_with_key(it => it.chief, user.id)
    .reversed()
    .to_list()
    .filter(((_, saved)) => may_see_proposal(user, saved))
}

pub fn proposal_to_answer(db: State, user: User, id: Str) -> Proposal {
  saved = db.proposals.get(id) else fail calls.not_found(no_proposal)
  if not may_see_proposal(user, saved) { fail calls.not_found(no_proposal) }
  check_open(saved)
  _ = own_stretch(db, user, saved.stretch_id)
  if saved.editor_id != user.id { panic("a proposal ends when its stretch changes hands") }
  saved
}

pub fn proposal_to_withdraw(db: State, _chief: Staff, id: Str) -> Proposal {
  saved = db.proposals.get(id) else fail calls.not_found(no_proposal)
  check_open(saved)
  saved
}

const no_proposal = "There's no such proposal."

fn check_open(saved: Proposal) {
  closing = saved.closing else return
  fail calls.invalid(match closing.outcome {
    :agreed | :declined => "This proposal has already been answered."
    :withdrawn => "This proposal has been withdrawn."
    :ended => "This proposal has ended, since the stretch changed hands."
  })
}

// ## History

// The part of a granted request that the whole team sees.
pub data Gift {
  id: Text,
  asker_id: Text,
  lines: Int,
  author_id: Text,
  at: Moment,
  handed_back: HandBack?,
}

pub fn gifts_from(db: State, stretch_id: Str) -> List<Gift> {
  db.requests.all_with_key(it => it.stretch, stretch_id).to_list().filter_map(((id, saved)) => {
    if saved.giver_id != stretch_id { return none }
    answer = try saved.answer
    :given(lines) = answer.verdict else return none
    Remark { author_id, at, .. } = answer.remark
    Request { asker_id, handed_back, .. } = saved
    some(Gift { id: answer.id else id, asker_id, lines, author_id, at, handed_back })
  })
}

pub fn corrections(db: State, volume_id: Str) -> List<(Text, Correction)> {
  db.corrections.all().under(volume_id).map(row => (row.key().1, row.value()))
}

pub fn amendments(db: State, stretch_id: Str) -> List<(Text, Amendment)> {
  db.amendments.all().under(stretch_id).map(row => (row.key().1, row.value()))
}

pub fn reversals(db: State, stretch_id: Str) -> List<(Text, Reversal)> {
  db.reversals.all_with_key(it => it.stretch, stretch_id).map(row => (row.key().1, row.value()))
}

// The whole team sees a proposal once it's agreed to. These are in the order that they were made.
pub fn agreements(db: State, stretch_id: Str) -> List<(Closing, Proposal)> {
  db.proposals.all_with_key(it => it.agreed, stretch_id).values().map(it => {
    (copy (it.closing else panic("it's been agreed to")), copy it)
  })
}
