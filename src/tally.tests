fn four(single_use: Bool) -> Tally { Tally(Fastener { part_number: "T20", count: 4, single_use }) }

test "screws are counted back in, and a lost one is replaced" {
  var tally = four(false)
  tally.apply(:unfasten, 4)
  tally.apply(:lose, 1)
  expect tally.are_all_out()
  expect tally.apply(:fasten, 4) fails TooFew { available: 3 }

  tally.apply(:fasten, 3)
  expect not tally.are_all_in()
  tally.apply(:fasten_new, 1)
  expect tally.are_all_in() and (tally.removed, tally.counted_back, tally.replaced) == (4, 3, 1)
}

test "a seized screw holds until it's freed or drilled out" {
  var tally = four(false)
  tally.apply(:seize, 2)
  expect tally.apply(:unfasten, 4) fails TooFew { available: 2 }

  tally.apply(:free, 1)
  tally.apply(:unfasten, 3)
  expect not tally.are_all_out()
  tally.apply(:drill_out, 1)
  expect tally.are_all_out() and (tally.in_tray, tally.gone) == (3, 1)
}

test "single-use fasteners can only be replaced" {
  var tally = four(true)
  expect tally.apply(:fasten_new, 1) fails TooFew { available: 0 }
  tally.apply(:unfasten, 4)
  expect tally.apply(:fasten, 1) fails TooFew { available: 0 }
  tally.apply(:fasten_new, 4)
  expect tally.are_all_in()
}
