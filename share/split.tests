import ./alphabet { Letters }

// 200 entries have 2,000 lines, of which 4 are reserved for each.
fn after(accepted: Tally, pending: Tally = Tally {}) -> Room {
  Room { entries: 200, minimum: 4, allowance: 2_000, accepted, pending }
}

const december = Tally { entries: 50, lines: 600 }

fn span(first: Letters, last: Letters) -> Span { Span { first, last } }

test "60 of 150 unreported entries take from 240 to 1,040 lines, and their share is 560" {
  room = after(december)
  expect (fewest_lines(room, 60), most_lines(room, 60)) == (240, 1_040)
  expect suggested_lines(room, 60) == 560 and suggested_lines(room, 2) == 18  // 18.67
  expect size_fault(room, 60, each(240, 1_040)) is none
  expect size_fault(room, 60, each(239, 1_041)) == "From 240 to 1,040 lines can go with 60 entries."
  expect split_rooms(room, 60, 560) is some((kept, passed))
    and (kept.average_left(), kept.overrun(), kept.spare()) == (93, 240, 480)
    and (passed.average_left(), passed.overrun(), passed.spare()) == (93, 0, 320)
}

test "only unreported entries go, and at least one entry stays" {
  expect size_fault(after(december), 150, 1_400) is none
  expect size_fault(after(december), 151, 1_400)
    == "Only unreported entries can go, and the stretch has 150."
  expect size_fault(after(Tally {}), 199, 1_996) is none
  expect size_fault(after(Tally {}), 200, 2_000) == "At least one entry has to stay."
}

test "a waiting report's entries stay, with their lines and their minimum" {
  room = after(Tally {}, pending: december)
  expect most_lines(room, 60) == 840 and suggested_lines(room, 60) == 560
  expect most_lines(room, 150) == 1_200 and suggested_lines(room, 150) == 1_200
}

test "a stretch that can't reserve the minimum for its own entries can't be split" {
  expect split_rooms(after(Tally { entries: 50, lines: 1_400 }), 60, 240) is not none
  tight = after(Tally { entries: 50, lines: each(1_401, 2_500) })
  expect split_rooms(tight, 60, 240) is none and suggested_lines(tight, 60) is none
}

test "the parts lie within the old letters, in either order, and don't overlap" {
  (whole, a_to_b, c) = (span("A", "C"), span("A", "B"), span("C", "C"))
  expect letters_fault(whole, a_to_b, c) is none and letters_fault(whole, c, a_to_b) is none
  expect letters_fault(whole, span("A", "Cm"), span("Cn", "C")) is none
  expect letters_fault(whole, span("a", "a"), c) is none
  expect letters_fault(whole, a_to_b, span("B", "C")) == "B–C overlaps A–B."
  expect letters_fault(whole, a_to_b, span("C", "D")) == "C–D isn't within A–C."
  expect letters_fault(whole, span("B", "A"), c) == "“A” comes before “B”."
  expect letters_fault(span("A", "Cm"), span("A", "A"), span("B", "C")) == "B–C isn't within A–Cm."
}
