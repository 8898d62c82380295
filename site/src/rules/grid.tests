import ./columns { columns_for }
import ./ledger { Ledger }
import ./samples { commit, flipped, run }

// Day 0 is all green, day 1 is empty, and day 2 has a flip and a breakage.
fn row(choice: Choice, filter: Filter = Filter {}) -> Row {
  green = List.filled(101, commit([run(:atlas, [])]))
  mixed = [flipped(:atlas, [:login, :refund], day: 2), commit([run(:birch, [:login])], day: 2)]
  row_for(choice, columns_for(Ledger(green + mixed), filter))
}

test "a test's cell has every cause that it failed for" {
  cell = Cell { place: 2, runs: 3, failed_runs: 2, causes: [:unreliable, :breakage] }
  expect row(:test(:login)) == Row { minutes: 7, passed: [0], failed: [cell] }
  expect row(:test(:upload)) == Row { passed: [0, 2] }
}

test "a machine's row has only its own runs, and counts a run once" {
  cell = Cell { place: 2, runs: 1, failed_runs: 1, causes: [:unreliable] }
  expect row(:machine(:atlas)) == Row { minutes: 15, passed: [0], failed: [cell] }
  expect row(:machine(:ember)) == Row { passed: [2] }
}

test "a failure whose cause is hidden doesn't become a pass" {
  cell = Cell { place: 2, runs: 3, failed_runs: 1, causes: [] }
  expect row(:test(:refund), Filter { causes: [:breakage] }) == Row { passed: [0], failed: [cell] }
}

test "a cell doesn't count hidden failures under the cause that's showing" {
  cell = Cell { place: 2, runs: 3, failed_runs: 1, causes: [:breakage] }
  expect row(:test(:login), Filter { causes: [:breakage] }).failed == [cell]
}
