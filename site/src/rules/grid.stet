// The pass-and-fail grid, which has a row for a test, a branch or a machine.
import ./cause { Cause }
import ./choice { Choice, with_choices }
import ./columns { Column }
import ./filter { Filter }
import ./ledger { Failure, lost_minutes }

// A cell in which something failed. `causes` is empty if the filter hides all of them.
pub data Cell { key place: Int, runs: Int, failed_runs: Int, causes: List<Cause> }

// `passed` has the places of the columns in which the row had runs, and nothing failed.
pub data Row { minutes: Int = 0, passed: List<Int> = [], failed: List<Cell> = [] }

pub fn row_for(choice: Choice, columns: [Column]) -> Row {
  own = with_choices(Filter {}, [choice])

  var row = Row {}
  for place, column in columns {
    runs = column.runs.count(run => own.shows_run(run.day, run.branch, run.machine))
    shown = column.failures.filter(failure => own.shows(failure))
    failures = behind_cell(own, column)
    if failures.is_empty() {
      if runs > 0 { row.passed.push(place) }
      continue
    }

    failed_runs = Set.of(failures.map(failure => (failure.commit, failure.attempt))).size
    causes = Cause.all.filter(cause => shown.any(failure => failure.cause == cause))
    row.failed.push(Cell { place, runs, failed_runs, causes })
    row.minutes += lost_minutes(shown)
  }

  row
}

pub fn failures_in(choice: Choice, column: Column) -> List<Failure> {
  behind_cell(with_choices(Filter {}, [choice]), column)
}

// A cell stands for the failures that are showing, or if there are none, for those that are muted.
fn behind_cell(own: Filter, column: Column) -> List<Failure> {
  shown = column.failures.filter(failure => own.shows(failure))
  if shown.is_empty() { column.muted.filter(failure => own.shows(failure)) } else { shown }
}
