// Each total that's kept in a row agrees with the rows that it adds up.
import ../rows { Report, Request, Stretch }
import ../state { State }

pub fn allowances_add_up(before: State, after: State) -> Bool {
  after.stretches.totals_match(
    before.stretches,
    key: stretch => stretch.volume_id,
    amount: stretch => stretch.allowance(),
    totals: after.volumes,
    totals_before: before.volumes,
    total: volume => volume.shared_out,
  )
}

pub fn reports_add_up(before: State, after: State) -> Bool {
  is_sum_of_reports(before, after, it => it.accepted.entries, it => it.accepted().entries)
    and is_sum_of_reports(before, after, it => it.accepted.lines, it => it.accepted().lines)
    and is_sum_of_reports(before, after, it => it.pending.entries, it => it.pending().entries)
    and is_sum_of_reports(before, after, it => it.pending.lines, it => it.pending().lines)
}

inline fn is_sum_of_reports(
  before: State,
  after: State,
  total: fn(Stretch) -> Int,
  amount: fn(Report) -> Int,
) -> Bool {
  after.reports.totals_match(
    before.reports,
    it => it.stretch_id,
    amount,
    after.stretches,
    before.stretches,
    total,
  )
}

pub fn gifts_add_up(before: State, after: State) -> Bool {
  is_sum_of_gifts(before, after, it => it.given, it => it.giver_id)
    and is_sum_of_gifts(before, after, it => it.received, it => it.asker_id)
}

inline fn is_sum_of_gifts(
  before: State,
  after: State,
  total: fn(Stretch) -> Int,
  stretch_id: fn(Request) -> Text,
) -> Bool {
  after.requests.totals_match(
    before.requests,
    stretch_id,
    it => it.lines_kept(),
    after.stretches,
    before.stretches,
    total,
  )
}
