fn percents(unreliable: u16, breakage: u16, bad_machine: u16) -> List<Int> {
  minutes = Int(unreliable) + breakage + bad_machine
  totals = Totals { minutes, unreliable, breakage, bad_machine, waiting: minutes, rerunning: 0 }
  Cause.all.map(cause => totals.percent(cause))
}

test "spare points go to the largest remainders, and on a tie to the leftmost card" {
  expect percents(133, 676, 222) == [13, 66, 21]
  expect percents(1, 1, 1) == [34, 33, 33]
  expect percents(1, 1, 4) == [17, 17, 66]
  expect percents(0, 1, 199) == [0, 1, 99]
}

test "with no minutes lost, every cause has 0%" { expect percents(0, 0, 0) == [0, 0, 0] }
