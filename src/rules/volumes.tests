import ../../share/alphabet { Span }
import ../../share/terms { Entries }
import ../rows { Stretch }
import ../team { volume_terms }
import ./sample { broken, broken_from, by_chief, sample }

pub const chiefs_set_terms = "only a chief or an agreement sets a volume's or a stretch's terms"

test "only a chief plans a volume, or revises a stretch" {
  (plan, rule) = (Volume { terms: volume_terms() }, chiefs_set_terms)
  expect broken("chief", db => db.volumes.put("new", plan)) is none
  expect broken("ann", db => db.volumes.put("new", plan)) == rule
  expect broken("ann", db => {
    _ = db.stretches.update("a", it => { it.entries = 1 })
  }) == rule
}

test "an open volume's total never changes, even by closing it again" {
  closed = Volume { terms: volume_terms(), shared_out: 6_000 }
  expect broken("chief", db => db.volumes.put("v", closed))
    == "only an open volume's title and first month can change"
}

test "an open volume's other terms are fixed too, and it can't be scrapped" {
  rule = broken("chief", db => match each(0..4) {
    0 => db.volumes.remove("v")
    1 => _ = db.volumes.update("v", it => { it.terms.minimum = 1 })
    2 => _ = db.volumes.update("v", it => { it.terms.lines_per_page = 1 })
    else => db.volumes.put("v", Volume {
      terms: VolumeTerms { ..volume_terms(), total: 1 },
      shared_out: 1,
      is_open: true,
    })
  })

  expect rule == "only an open volume's title and first month can change"
}

test "a chief can't move lines by changing what was allotted" {
  rule = broken("chief", db => {
    _ = db.stretches.update("a", it => { it.allotted -= 1 })
    _ = db.stretches.update("b", it => { it.allotted += 1 })
  })

  expect rule == "an open volume's stretches keep what they were allotted"
}

// Opens a plan that has one stretch of 6,000 lines, with none of the mutation's checks.
fn broken_by_opening(entries: Entries) -> Text? {
  (plan, span) =
    (Volume { terms: volume_terms(), shared_out: 6_000 }, Span { first: "a", last: "z" })
  stretch = Stretch { volume_id: "v", span, editor_id: "ann", entries, allotted: 6_000 }
  var before = State {}
  before.volumes.put("v", plan)
  before.stretches.put("a", stretch)
  broken_from(before, "chief", db => db.volumes.put("v", Volume { ..plan, is_open: true }))
}

test "a volume only opens with the minimum for every entry" {
  expect broken_by_opening(1_500) is none
  expect broken_by_opening(1_501)
    == "a volume opens with its total shared out, and the minimum for every entry"
}

// Revises the entries of Ann's stretch, on the record, with none of the mutation's checks.
pub fn force_entries(edit db: State, entries: Entries) {
  _ = db.stretches.update("a", it => { it.entries = entries })
  db.amendments.put(("a", "2"), by_chief(:entries(300, entries)))
}

test "entries are only added where there are lines to reserve for them" {
  rule = "entries are only added where there are lines to reserve for them"
  expect broken("chief", db => force_entries(edit db, 750)) is none
  expect broken("chief", db => force_entries(edit db, 751)) == rule

  var overspent = sample()
  _ = overspent.stretches.update("a", it => if each(true, false) {
    it.accepted.lines = 4_000
  } else {
    it.pending.lines = 4_000
  })

  expect broken_from(overspent, "chief", db => force_entries(edit db, 301)) == rule
  expect broken_from(overspent, "chief", db => force_entries(edit db, 299)) is none
}
