import server/private_rows { Private }
import ../../share/terms { VolumeTerms }
import ../rows { Answer, Request, Volume }
import ../team { month, volume_terms }
import ./sample { broken, broken_from, sample, signed_by }

test "a volume's work doesn't start in the distant past" {
  expect broken_by_starting("1900-01") is none
  expect broken_by_starting("1899-12") == "a volume's work doesn't start in the distant past"
}

fn broken_by_starting(first: Str) -> Text? {
  terms = VolumeTerms { ..volume_terms(), first_month: month(first) }
  broken("chief", db => db.volumes.put("new", Volume { terms }))
}

test "a stretch only asks another so often in a month" {
  expect broken_by_asking(others: 19, at: Moment.epoch()) is none
  expect broken_by_asking(others: 20, at: Moment.epoch() - 1s) is none
  expect broken_by_asking(others: 20, at: Moment.epoch() + each(0s, 743h))
    == "a stretch only asks another so often in a month"
}

// Bo asks Ann for a line as 1970 begins, and has made some other requests of her at one time.
fn broken_by_asking(others: Int, at: Moment) -> Text? {
  request = Request { asker_id: "b", giver_id: "a", lines: 1, reason: signed_by("bo") }
  answer = Answer { verdict: :declined, remark: signed_by("ann") }
  var before = sample()
  for i in 0..others {
    before.requests.put("{i}", Request { ..request, reason: signed_by("bo", at), answer })
  }

  broken_from(before, "bo", db => db.requests.put("new", request))
}

test "an editor only adds so many notes to a report" {
  expect broken_by_remarking("ann", 20) is none
  expect broken_by_remarking("chief", 21) is none
  expect broken_by_remarking("ann", 21) == "an editor only adds so many notes to a report"
}

fn broken_by_remarking(user_id: Str, count: Int) -> Text? {
  broken(user_id, db => {
    for i in 0..count {
      db.remarks.put(("waiting", "{i}"), Private("a", signed_by(user_id)))
    }
  })
}
