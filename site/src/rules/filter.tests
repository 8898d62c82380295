import ./samples { commit, flipped, run }

test "hiding the run that passed leaves the test unreliable" {
  ledger = Ledger([flipped(:atlas, [:login])])
  shown = Filter { machines: [:atlas] }.failures(ledger)
  expect shown.map(failure => failure.cause) == [Cause.unreliable]
}

test "hiding most of a bad day leaves the machine at fault" {
  ledger = Ledger(List.filled(3, flipped(:atlas, Test.all[..12])))
  shown = Filter { tests: [:login] }.failures(ledger)
  expect shown.map(failure => failure.cause) == List.filled(3, Cause.bad_machine)
}

test "a test doesn't inherit the minutes of the tests that are hidden" {
  ledger = Ledger([commit([run(:atlas, [:login, :refund]), run(:birch, [], 4, 10)])])
  expect Filter { tests: [:refund] }.failures(ledger).map(failure => failure.minutes()) == [7]
}

test "choices of one kind add up, and different kinds narrow each other" {
  ledger = Ledger([
    commit([run(:atlas, [:login])], day: 1),
    commit([run(:birch, [:login])], day: 2, branch: :release),
    flipped(:comet, [:login], day: 3),
  ])
  cases: List<(Filter, List<Int>)> = [
    (Filter {}, [1, 2, 3]),
    (Filter { days: Span.between(2, 1) }, [1, 2]),
    (Filter { machines: [:atlas, :birch] }, [1, 2]),
    (Filter { machines: [:atlas, :birch], branches: [:main] }, [1]),
    (Filter { causes: [:unreliable] }, [3]),
  ]
  for (filter, days) in cases {
    expect filter.failures(ledger).map(failure => Int(failure.day)) == days
  }
}
