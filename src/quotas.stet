// Colleagues' screens read all of an editor's requests and notes, so there's a limit to how many
// one can save. Both limits are far above what a month's work needs.
import ./state { State }

// From one stretch to another, in a calendar month.
pub const max_monthly_requests = 20

// On one report. A chief can always add their reason for returning it.
pub const max_remarks = 20

pub fn requests_are_limited(before: State, after: State) -> Bool {
  after.requests.all_changes(before.requests, (_, was, now) => {
    (none, some(added)) = (was, now) else return true
    after.requests.count_by(it => it.monthly, added.monthly_key()) <= max_monthly_requests
  })
}

pub fn remarks_are_limited(before: State, after: State, is_chief: Bool) -> Bool {
  after.remarks.all_changes(before.remarks, (key, _, now) => {
    now is none or is_chief or after.remarks.count_under(key.0) <= max_remarks
  })
}
