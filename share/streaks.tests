const clean = Tally { present: 1, absent: 2 }
const slip = Tally { present: 2, absent: 1 }
const tie = Tally { present: 2, absent: 2 }
const unnoticed = Tally { not_noticed: 4 }
const no_cards = Tally {}

test "each mark is counted under its own kind" {
  counted = tally([:absent, :not_noticed, :present, :absent, :not_noticed, :absent])
  expect counted == Tally { present: 1, absent: 3, not_noticed: 2 }
}

test "marks of not noticed don't outvote a single absent one" {
  expect Tally { absent: 1, not_noticed: 9 }.verdict() is :clean
}

test "a cure takes three clean talks" {
  expect not earns_cure([])
  expect not earns_cure([clean, clean])
  expect earns_cure([slip, clean, clean, clean])
}

test "a slip or a tie starts the streak again" {
  setback = each(slip, tie)
  expect streak([clean, clean, setback]) == 0
  expect streak([clean, clean, setback, clean]) == 1
}

test "a talk with neither kind of mark neither ends a streak nor adds to it" {
  gap = each(unnoticed, no_cards)
  expect streak([clean, clean, gap]) == 2
  expect earns_cure([clean, gap, clean, gap, clean])
}
