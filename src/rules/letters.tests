import ./sample { broken, broken_from, force_gift, sample }
import ./splits { broken_by_splitting, split_of }

const fixed_letters = "an open volume's stretches and letters change only by an agreed split"

test "a stretch can't bring new lines into a volume" {
  extra = sample().stretches.get("a") else never
  expect broken("chief", db => db.stretches.put("c", extra)) == fixed_letters
  expect broken("chief", db => {
    _ = db.stretches.update("a", it => { it.received += 1 })
  }) == "a volume's allowances add up"
}

test "an open volume's stretches keep their letters" {
  span = each(Span { first: "aa", last: "a" }, Span { first: "a", last: "am" })
  expect broken("chief", db => {
    _ = db.stretches.update("a", it => { it.span = span })
  }) == fixed_letters
}

test "no word belongs to two stretches of a volume, whether it's planned or split" {
  rule = "no word belongs to two stretches of a volume"
  expect broken_by_splitting(split_of(passed: each("am–a", "an–b"))) == rule

  var plan = sample()
  _ = plan.volumes.update("v", it => { it.is_open = false })
  span = Span { first: "a", last: "Ba" }
  expect broken_from(plan, "chief", db => {
    _ = db.stretches.update("a", it => { it.span = span })
  }) == rule

  // Stretches that were saved overlapping can still be worked on.
  var overlapping = sample()
  _ = overlapping.stretches.update("a", it => { it.span = span })
  expect broken_from(overlapping, "bo", db => force_gift(edit db, 1)) is none
}

test "no stretch is given letters with an invisible character, whether it's planned or split" {
  rule = "no stretch is given letters with an invisible character"
  expect broken_by_splitting(split_of(passed: each("an\u{200b}–a", "an–az\u{ad}"))) == rule

  var plan = sample()
  _ = plan.volumes.update("v", it => { it.is_open = false })
  span = Span { first: "\u{200b}b", last: "\u{200b}b" }
  expect broken_from(plan, "chief", db => {
    _ = db.stretches.update("a", it => { it.span = span })
  }) == rule

  // A stretch that was saved with one can still be worked on.
  var saved = sample()
  _ = saved.stretches.update("b", it => { it.span = span })
  expect broken_from(saved, "bo", db => force_gift(edit db, 1)) is none
}
