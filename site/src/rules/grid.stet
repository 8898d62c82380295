// The pass-and-fail grid, which has a row for a test, a branch or a machine.
import ./cause { Cause }
import ./choice { Choice, with_choices }
import ./columns { Column, ShownRun }
import ./filter { Filter }
import ./ledger { Failure, lost_minutes }

// A cell in which something failed. `causes` is empty if the filter hides all of them.
pub data Cell { key place: Int, runs: Int, failed_runs: Int, causes: List<Cause> }

// `passed` has the places of the columns in which the row had runs, and nothing failed.
pub data Row { minutes: Int = 0, passed: List<Int> = [], failed: List<Cell> = [] }

pub spec fn is_about(failure: Failure, choice: Choice) -> Bool {
  match choice {
    :cause(cause) => failure.cause == cause
    :machine(machine) => failure.machine == machine
    :branch(branch) => failure.branch == branch
    :test(test) => failure.test == test
  }
}

pub spec fn minutes_about(choice: Choice, columns: [Column]) -> Int {
  columns.sum(column => lost_minutes(column.failures.filter(failure => is_about(failure, choice))))
}

pub spec fn has_failure_about(choice: Choice, column: Column) -> Bool {
  (any failure in column.failures { is_about(failure, choice) })
    or (any failure in column.muted { is_about(failure, choice) })
}

pub spec fn has_right_causes(cell: Cell, choice: Choice, columns: [Column]) -> Bool {
  0 <= cell.place < columns.size and every cause: Cause {
    cell.causes.has(cause) == shows_cause(choice, columns[cell.place], cause)
  }
}

spec fn shows_cause(choice: Choice, column: Column, cause: Cause) -> Bool {
  any failure in column.failures { is_about(failure, choice) and failure.cause == cause }
}

pub spec fn has_run_about(choice: Choice, column: Column) -> Bool {
  any run in column.runs { is_run_about(run, choice) }
}

spec fn is_run_about(run: ShownRun, choice: Choice) -> Bool {
  match choice {
    :machine(machine) => run.machine == machine
    :branch(branch) => run.branch == branch
    :cause(_) | :test(_) => true
  }
}

pub fn row_for(choice: Choice, columns: [Column]) -> Row {
  claim result.minutes == minutes_about(choice, columns)

  // A failure never looks like a pass, even if its cause is hidden, and a pass never looks failed.
  claim every place, column in columns {
    if has_failure_about(choice, column) { not result.passed.has(place) }
  }

  claim every place, column in columns {
    has_failure_about(choice, column) == any cell in result.failed { cell.place == place }
  }

  // A cell has the colors of just the classes that its failures were given.
  claim every cell in result.failed { has_right_causes(cell, choice, columns) }

  // Where nothing failed, a cell is green exactly when something ran.
  claim every place, column in columns {
    if not has_failure_about(choice, column) {
      result.passed.has(place) == has_run_about(choice, column)
    }
  }

  own = filter_for(choice)

  var row = Row {}
  for place, column in columns {
    invariant row.minutes == minutes_about(choice, columns[..place])
    invariant every cell in row.failed { has_right_causes(cell, choice, columns) }

    runs = column.runs.count(run => own.shows_run(run.day, run.branch, run.machine))
    shown = column.failures.filter(failure => own.shows(failure))
    failures = behind_cell(own, column)
    prove failures.is_empty() != has_failure_about(choice, column)
    if failures.is_empty() {
      if runs > 0 { row.passed.push(place) }
      continue
    }

    failed_runs = Set.of(failures.map(failure => failure.at)).size
    causes = Cause.all.filter(cause => shown.any(failure => failure.cause == cause))
    prove every cause: Cause { causes.has(cause) == shows_cause(choice, column, cause) }
    row.failed.push(Cell { place, runs, failed_runs, causes })
    row.minutes += lost_minutes(shown)
  }

  row
}

pub fn failures_in(choice: Choice, column: Column) -> List<Failure> {
  behind_cell(filter_for(choice), column)
}

fn filter_for(choice: Choice) -> Filter {
  claim every failure: Failure { result.shows(failure) == is_about(failure, choice) }
  claim every run: ShownRun {
    result.shows_run(run.day, run.branch, run.machine) == is_run_about(run, choice)
  }

  with_choices(Filter {}, [choice])
}

// A cell stands for the failures that are showing, or if there are none, for those that are muted.
fn behind_cell(own: Filter, column: Column) -> List<Failure> {
  shown = column.failures.filter(failure => own.shows(failure))
  if shown.is_empty() { column.muted.filter(failure => own.shows(failure)) } else { shown }
}
