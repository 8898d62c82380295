// Decides whether a bad machine has got better by the end of a day.
import ./history { Commit, Day }
import ./ledger { Failure }
import ./project { Machine }

pub const clean_runs_to_recover = 3

// A run's commit and attempt, which is the order that runs go in.
type RunAt = (Size, Size)

spec fn had_run(machine: Machine, at: RunAt, commits: [Commit], day: Day) -> Bool {
  commit = commits.get(at.0) else return false
  commit.day <= day and commit.runs.get(at.1)?.machine == machine
}

spec fn is_clean(at: RunAt, commits: [Commit]) -> Bool {
  commit = commits.get(at.0) else return false
  run = commit.runs.get(at.1) else return false
  run.failed.is_empty()
}

// After all of these failures, the machine had three runs in a row in which no test failed.
pub spec fn is_well_again(machine: Machine, own: [Failure], commits: [Commit], day: Day) -> Bool {
  any three: (RunAt, RunAt, RunAt) {
    (first, second, third) = three

    first < second < third
      and (every it in own { (it.commit, it.attempt) < first })
      and (every at in [first, second, third] { had_run(machine, at, commits, day) })
      and every at: RunAt {
        if first <= at <= third and had_run(machine, at, commits, day) { is_clean(at, commits) }
      }
  }
}

// `own` has the failures that were put down to the machine, up to the end of `day`.
pub fn has_recovered(machine: Machine, own: [Failure], commits: [Commit], day: Day) -> Bool {
  claim result == is_well_again(machine, own, commits, day)

  last: RunAt = own.map(it => (it.commit, it.attempt)).max() else panic("a problem has a failure")
  var in_a_row = 0
  for (position, attempt) in runs_after(last, machine, commits, day) {
    in_a_row = if commits[position].runs[attempt].failed.is_empty() { in_a_row + 1 } else { 0 }
    if in_a_row == clean_runs_to_recover { return true }
  }

  false
}

fn runs_after(last: RunAt, machine: Machine, commits: [Commit], day: Day) -> List<RunAt> {
  claim every at: RunAt { result.has(at) == (last < at and had_run(machine, at, commits, day)) }
  claim every later in 0..result.size {
    every earlier in 0..later { result[earlier] < result[later] }
  }

  var found = List<RunAt>()
  for position, commit in commits {
    if commit.day > day { continue }
    for attempt, run in commit.runs {
      at: RunAt = (position, attempt)
      if run.machine == machine and last < at { found.push(at) }
    }
  }

  found
}
