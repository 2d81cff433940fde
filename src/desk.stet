// What one person has to attend to, in all of the volumes.
import time { YearMonth }
import server/backend { Now, User }
import ./access
import ./proposals { ShownProposal }
import ./reports { ListedReport, Unreported }
import ./requests { ShownRequest }
import ./rows { Proposal, ReportStatus }
import ./state { State }
import ./volumes { ShownStretch }

pub data OwnStretch { stretch: ShownStretch, volume: Text, unreported: Unreported }
pub data DeskReport { stretch: ShownStretch, listed: ListedReport }
pub data Missing { stretch: ShownStretch, month: YearMonth }

pub data Desk {
  stretches: List<OwnStretch> = [],
  returned: List<DeskReport> = [],
  to_answer: List<ShownRequest> = [],
  asked: List<ShownRequest> = [],
  to_agree: List<ShownProposal> = [],

  // These are a chief's.
  to_review: List<DeskReport> = [],
  missing: List<Missing> = [],
  proposed: List<ShownProposal> = [],
}

// How long an answer stays on the desk of whoever asked or proposed.
const two_weeks = 336h

export query get(user: User, db: State, now: Now) -> Desk {
  var desk = Desk {}
  for volume in volumes.list(user, db, now) {
    for stretch in volume.stretches {
      if stretch.is_mine { desk.add_own(user, db, now, stretch, volume.terms.title) }
      if access.is_chief(user) { desk.add_for_chief(user, db, stretch) }
    }
  }

  desk.proposed = access.proposals_by(db, user)
    .filter(((_, saved)) => is_news_to_proposer(saved, now))
    .map(((id, saved)) => proposals.shown(db, user, now, id, saved))
  desk.to_review.sort_by(it => it.listed.report.month)
  desk
}

export query waiting_count(user: User, db: State, now: Now) -> Int {
  desk = get(user, db, now)
  due = desk.stretches.count(it => it.unreported.due is not none)
  due + desk.returned.size + desk.to_answer.size + desk.to_agree.size + desk.to_review.size
}

fn Desk.add_own(edit self, user: User, db: State, now: Now, stretch: ShownStretch, volume: Str) {
  unreported = reports.unreported(user, db, now, stretch.id)
  @stretches.push(OwnStretch { stretch, volume, unreported })
  @returned += reports_with(:returned, user, db, stretch)
  if proposals.open_for(user, db, now, stretch.id) is some(proposal) { @to_agree.push(proposal) }
  for request in requests.list(user, db, now, stretch.id) {
    if request.giver.id == stretch.id {
      if request.answer is none { @to_answer.push(request) }
    } else if is_news_to_asker(request, now) {
      @asked.push(request)
    }
  }
}

fn Desk.add_for_chief(edit self, user: User, db: State, stretch: ShownStretch) {
  @to_review += reports_with(:waiting, user, db, stretch)
  if stretch.due is some(month) { @missing.push(Missing { stretch, month }) }
}

fn is_news_to_asker(request: ShownRequest, now: Moment) -> Bool {
  if request.giver.is_mine { return false }
  answer = request.answer else return true
  answer.verdict is not :withdrawn and now - answer.remark.at < two_weeks
}

// An open proposal for the chief's own stretch is already among those that they have to answer.
fn is_news_to_proposer(proposal: Proposal, now: Moment) -> Bool {
  closing = proposal.closing else return proposal.editor_id != proposal.chief_id
  is_own_withdrawal = closing.outcome is :withdrawn and closing.user_id == proposal.chief_id
  not is_own_withdrawal and now - closing.at < two_weeks
}

fn reports_with(
  status: ReportStatus,
  user: User,
  db: State,
  stretch: ShownStretch,
) -> List<DeskReport> {
  access.reports(db, stretch.id)
    .filter(((_, saved)) => saved.status == status)
    .map(((id, saved)) => DeskReport { stretch, listed: reports.listed(db, user, id, saved) })
}
