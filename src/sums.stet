// Each total that's kept in a row agrees with the rows that it adds up.
import ./state { State }

pub fn allowances_add_up(before: State, after: State) -> Bool {
  after.stretches.totals_match(
    before.stretches,
    key: stretch => stretch.volume_id,
    amount: stretch => stretch.allowance(),
    totals: after.volumes,
    totals_before: before.volumes,
    total: volume => volume.shared_out,
  )
}
