// The pass-and-fail grid, which has a row for a test, a branch or a machine.
import ./cause { Cause }
import ./choice { Choice, with_choices }
import ./columns { Column }
import ./filter { Filter }
import ./ledger { Failure, lost_minutes }

// A cell in which something failed. `causes` is empty if the filter hides all of them.
pub data Cell { key place: Int, runs: Int, failed_runs: Int, causes: List<Cause> }

// `passed` has the places of the columns in which the row had runs, and nothing failed.
pub data Row { minutes: Int = 0, passed: List<Int> = [], failed: List<Cell> = [] }

pub fn row_for(choice: Choice, columns: [Column]) -> Row {
  own = with_choices(Filter {}, [choice])

  var row = Row {}
  for place, column in columns {
    runs = column.runs.count(run => own.shows_run(run.day, run.branch, run.machine))
    shown = column.failures.filter(failure => own.shows(failure))
    failures = shown + column.muted.filter(failure => own.shows(failure))
    if failures.is_empty() {
      if runs > 0 { row.passed.push(place) }
      continue
    }

    failed_runs = Set.of(failures.map(failure => (failure.commit, failure.attempt))).size
    causes = Cause.all.filter(cause => shown.any(failure => failure.cause == cause))
    row.failed.push(Cell { place, runs, failed_runs, causes })
    row.minutes += lost_minutes(shown)
  }

  row
}

// The failures behind a cell, including any that are muted.
pub fn failures_in(choice: Choice, column: Column) -> List<Failure> {
  own = with_choices(Filter {}, [choice])
  (column.failures + column.muted).filter(failure => own.shows(failure))
}
