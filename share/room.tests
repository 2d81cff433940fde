// 300 entries have 3,000 lines, of which 4 are reserved for each.
fn after(entries: Size, lines: Size) -> Room {
  Room { entries: 300, minimum: 4, allowance: 3_000, accepted: Tally { entries, lines } }
}

test "a stretch that hasn't begun has no pace, and is taken to fill its allowance" {
  room = after(0, 0)
  expect room.accepted.average() is none
  expect room.average_left() == 100 and room.overrun() == 0 and room.spare() == 1_800
}

test "long entries leave less for the rest, and project an overrun" {
  room = after(100, 1_300)
  expect room.accepted.average() == 130 and room.average_left() == 85
  expect room.projected() == 3_900 and room.overrun() == 900
  expect room.with_extra(900).average_left() == 130
}

test "the length left is rounded down, the projection up, and the pace to the nearest" {
  room = after(7, 76)
  expect room.average_left() == 99               // 2,924 / 293 is 9.98
  expect room.projected() == 3_258               // 76 / 7 * 300 is 3,257.1
  expect room.accepted.average() == 109          // 10.86
  expect after(7, 71).accepted.average() == 101  // 10.14
  expect after(4, 41).accepted.average() == 103  // 10.25
}

test "an overspent stretch has nothing left, and nothing to spare" {
  room = after(200, 3_100)
  expect room.average_left() == 0 and room.spare() == 0 and room.overrun() == 1_650
  expect after(0, 3_100).overrun() == 100
}

test "a finished stretch can spare all that it didn't use" {
  room = after(300, 2_750)
  expect room.average_left() is none and room.overrun() == -250 and room.spare() == 250
}

test "lines that are only handed in can't be spared, but don't change the pace" {
  room = Room { ..after(100, 800), pending: Tally { entries: 50, lines: 600 } }
  expect room.spare() == 3_000 - 800 - 600 - 200 * 4
  expect room.overrun() == -600 and room.average_left() == 110
}
