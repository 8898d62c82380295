// The columns that the chart and the grid share. There's one for each day, or one for each run
// once few enough runs are showing.
import ./filter { Filter }
import ./history { Day }
import ./ledger { Failure, Ledger, lost_minutes }
import ./project { Branch, Machine }

pub const max_run_columns = 100

pub data ShownRun { commit: Size, attempt: Size, day: Day, branch: Branch, machine: Machine }

// `muted` has the failures that are hidden only for their cause, which mustn't look like passes.
pub data Column {
  day: Day,
  is_one_run: Bool,
  runs: List<ShownRun>,
  failures: List<Failure> = [],
  muted: List<Failure> = [],
}

pub fn columns_for(ledger: Ledger, filter: Filter) -> List<Column> {
  claim result.sum(column => lost_minutes(column.failures)) == lost_minutes(filter.failures(ledger))

  var columns = empty_columns(shown_runs(ledger, filter), filter)
  places = places_of_runs(columns)
  any_cause = Filter { ..filter, causes: [] }
  for failure in any_cause.failures(ledger).filter(it => not filter.shows(it)) {
    invariant every column in columns { column.failures.is_empty() }

    columns[places[(failure.commit, failure.attempt)]].muted.push(failure)
  }

  shown = filter.failures(ledger)
  for done, failure in shown {
    invariant columns.sum(column => lost_minutes(column.failures)) == lost_minutes(shown[..done])

    columns[places[(failure.commit, failure.attempt)]].failures.push(failure)
  }

  columns
}

fn shown_runs(ledger: Ledger, filter: Filter) -> List<ShownRun> {
  var shown = List<ShownRun>()
  for position, commit in ledger.commits {
    (day, branch) = (commit.day, commit.branch)
    for attempt, run in commit.runs {
      if filter.shows_run(day, branch, run.machine) {
        shown.push(ShownRun { commit: position, attempt, day, branch, machine: run.machine })
      }
    }
  }

  shown
}

fn empty_columns(runs: [ShownRun], filter: Filter) -> List<Column> {
  claim every column in result { column.failures.is_empty() }

  if runs.size <= max_run_columns {
    return runs.map(run => Column { day: run.day, is_one_run: true, runs: [run] })
  }

  var columns = List<Column>()
  for day in filter.days.first..=filter.days.last {
    columns.push(Column { day, is_one_run: false, runs: runs.filter(run => run.day == day) })
  }

  columns
}

fn places_of_runs(columns: [Column]) -> Map<(Size, Size), Int> {
  var places = Map<(Size, Size), Int>()
  for place, column in columns {
    for run in column.runs { places[(run.commit, run.attempt)] = place }
  }

  places
}
