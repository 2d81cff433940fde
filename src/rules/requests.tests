import ../../share/terms { Lines }
import ../rows { HandBack }
import ../team { month }
import ./giving { handed }
import ./sample { anns_request, broken, broken_from, force_gift, force_move, sample, signed_by }
import ./records

test "a request is made by its asker, and answered once by its giver" {
  rule = "a request is made by its asker, and answered once by its giver"
  for_bo = Request { ..anns_request(none), asker_id: "b", giver_id: "a", reason: signed_by("bo") }
  expect broken("bo", db => db.requests.put("new", for_bo)) is none
  expect broken("ann", db => db.requests.put("new", for_bo)) == rule
  expect broken("ann", db => db.requests.put("new", anns_request(:declined))) == rule
  expect broken("ann", db => db.requests.put("open", anns_request(:declined))) == rule
  expect broken("bo", db => db.requests.put("open", anns_request(:withdrawn))) == rule
  expect broken("ann", db => db.requests.put("declined", anns_request(:withdrawn))) == rule
  expect broken(each("ann", "bo", "chief"), db => db.requests.remove("declined")) == rule
}

// Bo has given Ann 300 of the 2,000 lines that she asked for.
fn after_gift() -> State {
  var db = sample()
  force_gift(edit db, 300)
  db
}

fn handing_back(lines: Lines, editor_id: Str = "ann") -> HandBack {
  HandBack { id: "back", lines, editor_id, at: Moment.epoch() }
}

// Saves this record, or removes one, and moves lines from Ann to Bo, with none of the mutation's
// checks.
fn force_hand_back(edit db: State, record: HandBack?, moved: Int, request_id: Str = "open") {
  _ = db.requests.update(request_id, it => { it.handed_back = record })
  _ = db.stretches.update("a", it => { it.received -= moved })
  _ = db.stretches.update("b", it => { it.given -= moved })
}

fn broken_by_handing_back(record: HandBack, start: State = after_gift()) -> Text? {
  broken_from(start, "ann", db => force_hand_back(edit db, record, record.lines))
}

const handed_back_once =
  "a gift is handed back once, by its stretch's editor, and no more than was given"

test "no more is handed back than was given, even by a stretch that has gained more" {
  var start = after_gift()
  start.requests.put("another", anns_request(:given(50)))
  force_move(edit start, 50)
  expect broken_by_handing_back(handing_back(each(1, 300)), start: start) is none
  expect broken_by_handing_back(handing_back(301), start: start) == handed_back_once
  expect broken_from(start, "ann", db => {
    force_hand_back(edit db, handing_back(1), 1, request_id: "declined")
  }) == handed_back_once
}

test "only the editor of the stretch that received a gift hands it back" {
  user_id = each("bo", "chief")
  record = handing_back(1, editor_id: user_id)
  expect broken_from(after_gift(), user_id, db => force_hand_back(edit db, record, 1))
    == "lines move only with the giving editor's consent"
  expect broken_from(after_gift(), user_id, db => force_hand_back(edit db, record, 0))
    == handed_back_once
}

test "a gift isn't handed back twice, and the record is never edited or removed" {
  var start = after_gift()
  force_hand_back(edit start, handing_back(120), 120)
  (record, moved) = each(
    (some(handing_back(121)), 1),
    (some(HandBack { ..handing_back(120), id: "another" }), 0),
    (none, 0),
  )

  var after = copy start
  force_hand_back(edit after, record, moved)
  expect broken_from(start, "ann", db => { db = copy after }) == handed_back_once
  expect not records.hand_backs_are_true(start, after, "ann", Moment.epoch())
}

test "a handing back says who did it, when, and how many lines moved" {
  truth = handing_back(120)
  for lie in [HandBack { ..truth, editor_id: "bo" }, HandBack { ..truth, at: truth.at + 1s }] {
    expect broken_by_handing_back(lie) == "the record of a handing back is true, and never changes"
  }

  (record, moved) = each((some(truth), 0), (some(truth), 121), (none, 120))
  expect broken_from(after_gift(), "ann", db => force_hand_back(edit db, record, moved))
    == "every line that moves is on record"
}

test "handing back leaves the request and its answer as they were" {
  expect broken_from(after_gift(), "ann", db => {
    db.requests.put("open", match each(0..2) {
      0 => anns_request(:given(180))
      else => Request { ..anns_request(:given(300)), lines: 300 }
    })

    force_hand_back(edit db, handing_back(120), 120)
  }) == "a request is made by its asker, and answered once by its giver"
}

test "handing back gives lines, so the limits on giving apply to it" {
  var used = after_gift(), late = after_gift(), taken = after_gift()
  _ = used.stretches.update("a", it => { it.pending.lines = 2_000 })
  _ = late.volumes.update("v", it => { it.terms.first_month = month("1969-12") })
  taken.amendments.put(("a", "2"), handed("cy", "ann"))
  expect broken_by_handing_back(handing_back(100), start: used) is none
  expect broken_by_handing_back(handing_back(101), start: used)
    == "nobody gives away lines that are used or reserved"
  expect broken_by_handing_back(handing_back(1), start: late)
    == "no stretch gives lines while last month's report is due"
  expect broken_by_handing_back(handing_back(1), start: taken)
    == "for 30 days after a stretch is taken from its editor, only they give its lines"
}
