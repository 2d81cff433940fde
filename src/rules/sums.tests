import ./sample { broken, force_move }

test "a stretch's totals don't change without its reports" {
  rule = broken("ann", db => {
    _ = db.stretches.update("a", it => match each(0..4) {
      0 => it.accepted.entries += 1
      1 => it.accepted.lines += 1
      2 => it.pending.entries += 1
      else => it.pending.lines += 1
    })
  })

  expect rule == "a stretch's totals are the sums of its reports"
}

test "every line that moves is on record" {
  expect broken("bo", db => force_move(edit db, 1)) == "every line that moves is on record"
}
