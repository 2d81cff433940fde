// These tests break each rule on purpose. The mutations never do, so nothing else would notice if a
// rule were weakened or removed.
import ./volumes { volume_terms }

// Returns whether the rules let this person make this edit.
fn is_allowed(user_id: Str, make_edit: fn(edit State)) -> Bool {
  before = State {}
  role = if user_id == "chief" { Role.chief } else { Role.editor }
  var after = copy before, tx = saved_state.fake_tx(user_id, Moment.epoch(), role.rank())
  make_edit(edit after)
  saved_state.run_rules(before, after, edit tx)
  tx.broken_rule is none
}

test "only a chief can set someone else's name" {
  expect is_allowed(each("ann", "chief"), db => db.names.put("ann", "Ann"))
  expect not is_allowed("bo", db => db.names.put("ann", "Ann"))
}

test "only a chief plans a volume" {
  plan = Volume { terms: volume_terms() }
  expect is_allowed("chief", db => db.volumes.put("new", plan))
  expect not is_allowed("ann", db => db.volumes.put("new", plan))
}
