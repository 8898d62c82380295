// The columns that the chart and the grid share. There's one for each day, or one for each run
// once few enough runs are showing.
import ./filter { Filter }
import ./history { Day, RunAt }
import ./ledger { Failure, Ledger, lost_minutes }
import ./project { Branch, Machine }

pub const max_run_columns = 100

pub data ShownRun { at: RunAt, day: Day, branch: Branch, machine: Machine }

// `muted` has the failures that are hidden only for their cause, which mustn't look like passes.
pub data Column {
  day: Day,
  is_one_run: Bool,
  runs: List<ShownRun>,
  failures: List<Failure> = [],
  muted: List<Failure> = [],
}

// The run is in the history, on that day, branch and machine.
pub spec fn is_real(run: ShownRun, ledger: Ledger) -> Bool {
  commit = ledger.commits.get(run.at.position) else return false
  real = commit.runs.get(run.at.attempt) else return false
  run.day == commit.day and run.branch == commit.branch and run.machine == real.machine
}

pub spec fn has_run(runs: [ShownRun], at: RunAt) -> Bool {
  any run in runs { run.at == at }
}

pub spec fn belongs_in(failure: Failure, column: Column) -> Bool {
  failure.day == column.day and has_run(column.runs, failure.at)
}

pub spec fn is_in_a_column(run: ShownRun, columns: [Column]) -> Bool {
  any column in columns { column.runs.has(run) }
}

pub fn columns_for(ledger: Ledger, filter: Filter) -> List<Column> {
  claim result.sum(column => lost_minutes(column.failures)) == lost_minutes(filter.failures(ledger))
  claim every column in result {
    every failure in column.failures {
      filter.failures(ledger).has(failure) and belongs_in(failure, column)
    }
  }

  claim every failure in filter.failures(ledger) {
    any column in result { column.failures.has(failure) }
  }

  // A failure that's hidden only for its cause is muted in its own column.
  claim every failure in ledger.failures {
    if Filter { ..filter, causes: [] }.shows(failure) and not filter.shows(failure) {
      any column in result { column.muted.has(failure) and belongs_in(failure, column) }
    }
  }

  // Nothing else is muted.
  claim every column in result {
    every failure in column.muted {
      Filter { ..filter, causes: [] }.failures(ledger).has(failure)
        and not filter.shows(failure)
        and belongs_in(failure, column)
    }
  }

  // The columns have every run that the filter shows, even if it passed, and no other.
  claim every run: ShownRun {
    is_in_a_column(run, result)
      == (is_real(run, ledger) and filter.shows_run(run.day, run.branch, run.machine))
  }

  var columns = empty_columns(shown_runs(ledger, filter), filter)
  places = places_of_runs(columns)
  spec empty = columns
  prove every failure in ledger.failures {
    if places.get(failure.at) is some(place) {
      0 <= place < empty.size and belongs_in(failure, empty[place])
    }
  }

  any_cause = Filter { ..filter, causes: [] }
  muted = any_cause.failures(ledger).filter(it => not filter.shows(it))
  for done, failure in muted {
    invariant every it in muted[..done] {
      any column in columns { column.muted.has(it) and belongs_in(it, column) }
    }

    invariant every column in columns {
      every it in column.muted { muted.has(it) and belongs_in(it, column) }
    }

    invariant every column in columns { column.failures.is_empty() }
    invariant have_same_runs(columns, empty)

    columns[places[failure.at]].muted.push(failure)
  }

  shown = filter.failures(ledger)
  for done, failure in shown {
    invariant columns.sum(column => lost_minutes(column.failures)) == lost_minutes(shown[..done])
    invariant every it in muted {
      any column in columns { column.muted.has(it) and belongs_in(it, column) }
    }

    invariant every column in columns {
      every it in column.muted { muted.has(it) and belongs_in(it, column) }
    }

    invariant have_same_runs(columns, empty)
    invariant every column in columns {
      every it in column.failures { shown.has(it) and belongs_in(it, column) }
    }

    invariant every it in shown[..done] {
      any column in columns { column.failures.has(it) }
    }

    columns[places[failure.at]].failures.push(failure)
  }

  columns
}

spec fn have_same_runs(columns: [Column], others: [Column]) -> Bool {
  columns.size == others.size and every place, column in columns {
    column.day == others[place].day and identical(column.runs, others[place].runs)
  }
}

fn shown_runs(ledger: Ledger, filter: Filter) -> List<ShownRun> {
  claim every run: ShownRun {
    result.has(run) == (is_real(run, ledger) and filter.shows_run(run.day, run.branch, run.machine))
  }

  var shown = List<ShownRun>()
  for position, commit in ledger.commits {
    (day, branch) = (commit.day, commit.branch)
    for attempt, run in commit.runs {
      if filter.shows_run(day, branch, run.machine) {
        at = RunAt { position, attempt }
        shown.push(ShownRun { at, day, branch, machine: run.machine })
      }
    }
  }

  shown
}

fn empty_columns(runs: [ShownRun], filter: Filter) -> List<Column> {
  claim every column in result { column.failures.is_empty() }
  claim every column in result {
    every run in column.runs { runs.has(run) and run.day == column.day }
  }

  claim every run in runs {
    if filter.days.has(run.day) { is_in_a_column(run, result) }
  }

  if runs.size <= max_run_columns {
    return runs.map(run => Column { day: run.day, is_one_run: true, runs: [run] })
  }

  var columns = List<Column>()
  for day in filter.days.first..=filter.days.last {
    columns.push(Column { day, is_one_run: false, runs: runs.filter(run => run.day == day) })
  }

  columns
}

fn places_of_runs(columns: [Column]) -> Map<RunAt, Int> {
  claim every at, place in result {
    0 <= place < columns.size and has_run(columns[place].runs, at)
  }

  var places = Map<RunAt, Int>()
  for place, column in columns {
    for run in column.runs { places[run.at] = place }
  }

  places
}
