// Colleagues' screens read all of an editor's requests, reports and notes, so there's a limit to
// how many one can save. Each is far beyond what the work needs.
import ../state { State }

// From one stretch to another, in a calendar month.
pub const max_monthly_requests = 20

// On one report. A chief can always add their reason for returning it.
pub const max_remarks = 20

// A stretch can have a report for each month since its volume's first.
pub const earliest_year = 1900

pub fn months_are_limited(before: State, after: State) -> Bool {
  after.volumes.all_new_values(
    before.volumes,
    volume => volume.terms.first_month,
    month => month.year >= earliest_year,
  )
}

pub fn requests_are_limited(before: State, after: State) -> Bool {
  after.requests.all_changes(before.requests, (_, was, became) => {
    (none, some(added)) = (was, became) else return true
    after.requests.count_by(it => it.monthly, added.monthly_key()) <= max_monthly_requests
  })
}

pub fn remarks_are_limited(before: State, after: State, is_chief: Bool) -> Bool {
  after.remarks.all_changes(before.remarks, (key, _, became) => {
    became is none or is_chief or after.remarks.count_under(key.0) <= max_remarks
  })
}
