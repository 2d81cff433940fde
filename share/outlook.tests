import ./terms { Entries }

fn stretch(entries: Entries, allowance: Int, written: Size, used: Size) -> Room {
  Room { entries, minimum: 4, allowance, accepted: Tally { entries: written, lines: used } }
}

test "each stretch is projected at its own pace, and one that's short offsets one that's long" {
  rooms = [stretch(300, 3_000, 100, 1_300), stretch(250, 2_000, 50, 300), stretch(80, 1_000, 0, 0)]
  expect Outlook(rooms) == Outlook {
    entries: 630,
    accepted: Tally { entries: 150, lines: 1_600 },
    overrun: 900 - 500,  // One pace for the whole volume would give 720.
    average_left: 91,    // 4,400 / 480 is 9.17, and the mean of the three averages is 9.8.
  }
}

test "an overspent stretch takes from what's left for the rest of the volume" {
  untouched = stretch(10, 100, 0, 0)
  expect Outlook([stretch(10, 100, 5, 140), untouched]).average_left == 40
  expect Outlook([stretch(10, 100, 5, 201), untouched]).average_left == 0
}

test "a finished volume's overrun is exact, and it has no average left" {
  whole = Outlook([stretch(10, 100, 10, 140), stretch(7, 100, 7, 71)])
  expect whole.overrun == 11 and whole.average_left is none
}

test "reports that aren't accepted change none of a volume's figures" {
  room = stretch(300, 3_000, 100, 1_300)
  expect Outlook([Room { ..room, pending: Tally { entries: 9, lines: 900 } }]) == Outlook([room])
}

test "a stretch with no pace is taken to fill its allowance, or more if it has used more" {
  rooms = [stretch(300, 3_000, 1, 13), stretch(80, 1_000, 0, 900), stretch(7, 100, 0, 140)]
  expect unpaced(rooms) == Tally { entries: 87, lines: 1_140 }
  expect unpaced(rooms[..1]) == Tally {}
}

test "a volume with no stretches has no figures" {
  expect Outlook([]) == Outlook { entries: 0, accepted: Tally {}, overrun: 0, average_left: none }
}
