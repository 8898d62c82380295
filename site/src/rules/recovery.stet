// Decides whether a bad machine has got better by the end of a day.
import ./history { Commit, Day, RunAt }
import ./ledger { Failure }
import ./project { Machine }

part proofs/recovery

pub const clean_runs_to_recover = 3

spec fn had_run(machine: Machine, at: RunAt, commits: [Commit], day: Day) -> Bool {
  commit = commits.get(at.position) else return false
  commit.day <= day and commit.runs.get(at.attempt)?.machine == machine
}

spec fn is_clean(at: RunAt, commits: [Commit]) -> Bool {
  commit = commits.get(at.position) else return false
  run = commit.runs.get(at.attempt) else return false
  run.failed.is_empty()
}

// After all of these failures, the machine had three runs in a row in which no test failed.
pub spec fn is_well_again(machine: Machine, own: [Failure], commits: [Commit], day: Day) -> Bool {
  any three: (RunAt, RunAt, RunAt) {
    is_clean_row(three, machine, commits, day) and every it in own { it.at < three.0 }
  }
}

spec fn is_clean_row(
  three: (RunAt, RunAt, RunAt),
  machine: Machine,
  commits: [Commit],
  day: Day,
) -> Bool {
  (first, second, third) = three

  first < second < third
    and had_run(machine, first, commits, day)
    and had_run(machine, second, commits, day)
    and had_run(machine, third, commits, day)
    and every at: RunAt {
      if first <= at <= third and had_run(machine, at, commits, day) { is_clean(at, commits) }
    }
}

// `own` has the failures that were put down to the machine, up to the end of `day`.
pub fn has_recovered(machine: Machine, own: [Failure], commits: [Commit], day: Day) -> Bool {
  claim result == is_well_again(machine, own, commits, day)

  last = own.map(it => it.at).max() else panic("a problem has a failure")
  runs = runs_after(last, machine, commits, day)
  proof row_in_list_is_row_in_history(runs, last, machine, commits, day)
  has_clean_row(runs, commits)
}

fn has_clean_row(runs: [RunAt], commits: [Commit]) -> Bool {
  claim result == any end in 2..runs.size { is_clean_up_to(end, runs, commits) }

  var in_a_row = 0
  for done, at in runs {
    invariant every place in done - in_a_row..done { is_clean(runs[place], commits) }
    invariant in_a_row == done or not is_clean(runs[done - in_a_row - 1], commits)

    run = commits[at.position].runs[at.attempt]
    in_a_row = if run.failed.is_empty() { in_a_row + 1 } else { 0 }
    if in_a_row == clean_runs_to_recover { return true }
  }

  false
}

spec fn is_clean_up_to(end: Int, runs: [RunAt], commits: [Commit]) -> Bool {
  2 <= end < runs.size
    and is_clean(runs[end - 2], commits)
    and is_clean(runs[end - 1], commits)
    and is_clean(runs[end], commits)
}

fn runs_after(last: RunAt, machine: Machine, commits: [Commit], day: Day) -> List<RunAt> {
  claim every at: RunAt {
    result.has(at) == (last < at and had_run(machine, at, commits, day))
  }

  claim every later in 0..result.size {
    every earlier in 0..later { result[earlier] < result[later] }
  }

  var found = List<RunAt>()
  for position, commit in commits {
    if commit.day > day { continue }
    for attempt, run in commit.runs {
      at = RunAt { position, attempt }
      if run.machine == machine and last < at { found.push(at) }
    }
  }

  found
}
