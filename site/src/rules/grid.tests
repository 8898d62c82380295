import ./columns { columns_for }
import ./filter { Span }
import ./ledger { Ledger }
import ./project { Branch, Machine, Test }
import ./samples { Few, Sketch, commit, flipped, from_sketches, run }

// Day 0 is all green, day 1 is empty, and day 2 has a flip and a breakage.
fn row(choice: Choice, filter: Filter = Filter {}) -> Row {
  green = List.filled(101, commit([run(:atlas, [])]))
  mixed = [flipped(:atlas, [:login, :refund], day: 2), commit([run(:birch, [:login])], day: 2)]
  row_for(choice, columns_for(Ledger(green + mixed), filter))
}

test "a test's cell has every cause that it failed for" {
  cell = Cell { place: 2, runs: 3, failed_runs: 2, causes: [:unreliable, :breakage] }
  expect row(:test(:login)) == Row { minutes: 7, passed: [0], failed: [cell] }
  expect row(:test(:upload)) == Row { passed: [0, 2] }
}

test "a machine's row has only its own runs, and counts a run once" {
  cell = Cell { place: 2, runs: 1, failed_runs: 1, causes: [:unreliable] }
  expect row(:machine(:atlas)) == Row { minutes: 15, passed: [0], failed: [cell] }
  expect row(:machine(:ember)) == Row { passed: [2] }
}

test "a failure whose cause is hidden doesn't become a pass" {
  cell = Cell { place: 2, runs: 3, failed_runs: 1, causes: [] }
  expect row(:test(:refund), Filter { causes: [:breakage] }) == Row { passed: [0], failed: [cell] }
}

test "a cell doesn't count hidden failures under the cause that's showing" {
  cell = Cell { place: 2, runs: 3, failed_runs: 1, causes: [:breakage] }
  expect row(:test(:login), Filter { causes: [:breakage] }).failed == [cell]
}

// No claim counts a cell's runs, or says that the columns can always be made. A sketched history
// may be empty or out of order, and the green commits make it long enough for a column each day.
test "a row accounts for every run that's showing" (
  sketches: List<Sketch>,
  days: (Few, Few),
  hidden: (Few, Few),
  is_long: Bool,
) {
  green = List.filled(
    if is_long { 101 } else { 0 },
    commit([run(:ember, [])], day: days.0, branch: :upgrades),
  )
  commits = from_sketches(sketches) + green
  (machine, branch) = (Machine.all[hidden.0], Branch.all[hidden.1])
  filter = Filter {
    days: Span.between(days.0, days.1),
    machines: Machine.all.filter(it => it != machine),
    branches: Branch.all.filter(it => it != branch),
  }

  runs = commits
    .filter(it => min(days.0, days.1) <= it.day <= max(days.0, days.1) and it.branch != branch)
    .flat_map(it => it.runs.filter(ran => ran.machine != machine))

  columns = columns_for(Ledger(commits), filter)
  login = row_for(:test(:login), columns)
  in_green_cells = login.passed.sum(place => Int(columns[place].runs.size))
  expect in_green_cells + login.failed.sum(cell => cell.runs) == runs.size
  expect login.failed.sum(cell => cell.failed_runs) == runs.count(it => it.failed.has(:login))
}
