import ../../share/split { Split }
import ../../share/terms { Lines }
import ../rows { Origin, Proposal, Stretch }
import ../team { month, usual_split }
import ./giving { handed }
import ./proposals { broken_while_proposed, closed, inexact }
import ./sample { broken_from, empty_report, sample }
import ./volumes { chiefs_set_terms }

// Ann keeps 200 of her 300 entries, so from 400 to 2,200 lines can go.
pub fn split_of(lines: Lines = 1_000, passed: Str = "an–a") -> Split {
  usual_split(kept: "a–am", passed: passed, entries: 100, lines: lines)
}

// Agrees to the proposal and makes the stretch "part", with none of the mutation's checks.
fn force_split(edit db: State, proposal: Proposal) {
  Split { kept, passed, entries, lines } = proposal.split else panic("it's for a split")
  db.proposals.put("p", closed(proposal, :agreed, "ann"))
  _ = db.stretches.update("a", it => {
    it = Stretch { ..it, span: kept, entries: it.entries - entries, passed: lines }
  })

  db.stretches.put("part", Stretch {
    volume_id: "v",
    span: passed,
    editor_id: proposal.successor_id,
    entries,
    allotted: lines,
    origin: Origin { stretch_id: "a", month: month("1970-01") },
  })
}

pub fn broken_by_splitting(split: Split, start: State = sample()) -> Text? {
  broken_while_proposed("ann", split: split, start: start, (db, it) => force_split(edit db, it))
}

// Ann agrees to a split, and the same change goes on to edit the part that stays and the new one.
fn broken_by_tampering(tamper: fn(edit Stretch, edit Stretch)) -> Text? {
  broken_while_proposed("ann", split: split_of(), (db, proposal) => {
    force_split(edit db, proposal)
    var kept = db.stretches.get("a") else panic("it's there")
    var part = db.stretches.get("part") else panic("it's there")
    tamper(edit kept, edit part)
    db.stretches.put("a", kept)
    db.stretches.put("part", part)
  })
}

test "a split makes and loses nothing, and leaves both parts enough" {
  rule = "a split makes and loses nothing, and leaves both parts enough"
  expect broken_by_splitting(split_of(each(400, 2_200))) is none
  expect broken_by_splitting(split_of(each(399, 2_201))) == rule
  expect broken_by_splitting(split_of(passed: "c")) == rule
  expect broken_by_tampering((_, part) => { part.entries += 1 }) == rule
  expect broken_by_tampering((kept, _) => { kept.passed += 1 }) == rule
}

test "a split is on exactly the terms that were agreed" {
  expect broken_by_tampering((kept, part) => match each(0..7) {
    0 => kept.span.last = "al"
    1 => part.span.first = "ao"
    2 => kept.editor_id = "bo"
    3 => part.editor_id = "bo"
    4 => part.origin = Origin { stretch_id: "a", month: month("1970-02") }
    5 => {
      kept.entries -= 1
      part.entries += 1
    }
    else => {
      kept.passed += 1
      part.allotted += 1
    }
  }) == inexact
}

test "nobody splits a stretch without an agreement, or makes two parts by one" {
  user_id = each("ann", "chief")
  expect broken_while_proposed(user_id, split: split_of(), (db, proposal) => {
    force_split(edit db, proposal)
    db.proposals.put("p", proposal)
  })
    == if user_id == "ann" {
      chiefs_set_terms
    } else {
      "an open volume's stretches keep what they were allotted"
    }

  expect broken_while_proposed("ann", split: split_of(), (db, proposal) => {
    force_split(edit db, proposal)
    db.stretches.put("another", db.stretches.get("part") else panic("it's there"))
  }) == chiefs_set_terms
}

test "a split gives lines, so it waits for a report that's due or after a stretch is taken" {
  var late = sample(), taken = sample()
  _ = late.volumes.update("v", it => { it.terms.first_month = month("1969-12") })
  taken.amendments.put(("a", "2"), handed("cy", "ann"))
  expect broken_by_splitting(split_of(), start: late)
    == "no stretch gives lines while last month's report is due"
  expect broken_by_splitting(split_of(), start: taken)
    == "for 30 days after a stretch is taken from its editor, only they give its lines"
}

test "a part has no report from before its split, and that month never changes" {
  var before = sample()
  origin = Origin { stretch_id: "b", month: month("2026-11") }
  _ = before.stretches.update("a", it => { it.origin = origin })
  expect broken_from(before, "ann", db => db.reports.put("new", empty_report("2026-11", :waiting)))
    is none
  expect broken_from(before, "ann", db => db.reports.put("new", empty_report("2026-10", :waiting)))
    == "no report is from before its stretch's first month"
  expect broken_from(before, "chief", db => {
    _ = db.stretches.update("a", it => { it.origin = none })
  }) == "an open volume's stretches keep what they were allotted"
}
