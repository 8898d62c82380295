// Every failure in a history, with its cause and the minutes that it cost.
import ./bad_days { BadDay }
import ./cause { Cause, classify }
import ./history { Commit, Day, Minutes, Run }
import ./project { Branch, Machine, Test }
import ./shares

// One test failing in one run. `commit` and `attempt` are the run's position in the history, and
// `waiting` and `rerunning` are this failure's share of the rerun that followed.
pub data Failure {
  commit: Size,
  attempt: Size,
  day: Day,
  branch: Branch,
  machine: Machine,
  test: Test,
  cause: Cause,
  waiting: Minutes,
  rerunning: Minutes,
}

pub fn Failure.minutes(self) -> Int { @waiting + @rerunning }

pub fn lost_minutes(failures: [Failure]) -> Int { failures.sum(failure => failure.minutes()) }

// A ledger is worked out once from a whole history, and no other module can change it.
pub type Ledger { pub readonly commits: List<Commit>, pub readonly failures: List<Failure> }
  claim every failure in @failures {
    failure.commit < @commits.size and is_borne_out(failure, @commits[failure.commit])
  }
  claim every failure in @failures {
    is_blame_right(
      failure,
      @commits[failure.commit],
      bad_days.is_bad_day(@commits, failure.machine, failure.day),
    )
  }
  // A rerun's minutes count once, however many tests failed.
  claim lost_minutes(@failures) == @commits.sum(commit => rerun_minutes(commit.runs))

// The failure really happened, on that day, branch and machine. It's called a breakage if the test
// failed on every run of the commit, so it's only called unreliable, or put down to a machine, if
// the test also passed there.
pub spec fn is_borne_out(failure: Failure, commit: Commit) -> Bool {
  failure.attempt < commit.runs.size
    and commit.runs[failure.attempt].failed.has(failure.test)
    and failure.machine == commit.runs[failure.attempt].machine
    and failure.day == commit.day
    and failure.branch == commit.branch
    and (failure.cause == :breakage) == every run in commit.runs { run.failed.has(failure.test) }
}

// The machine is blamed exactly when it was having a bad day, and another one passed the test.
pub spec fn is_blame_right(failure: Failure, commit: Commit, was_bad_day: Bool) -> Bool {
  is_cleared = any run in commit.runs {
    run.machine != failure.machine and not run.failed.has(failure.test)
  }

  (failure.cause == :bad_machine) == (was_bad_day and is_cleared)
}

// The minutes of every run but the first.
spec fn rerun_minutes(runs: [Run]) -> Int {
  if runs.is_empty() { 0 } else { runs[1..].sum(run => run.waiting + run.running) }
}

pub fn Ledger.new(take commits: List<Commit>) -> Ledger {
  claim result.commits == commits

  bad = bad_days.find(commits)
  var failures = List<Failure>()
  for position, commit in commits { failures.append(failures_on(commit, position, bad)) }

  Ledger { commits, failures }
}

spec fn falls_on(bad: Set<BadDay>, failure: Failure) -> Bool {
  bad.has(BadDay { machine: failure.machine, day: failure.day })
}

fn failures_on(commit: Commit, position: Size, bad: Set<BadDay>) -> List<Failure> {
  claim every failure in result { failure.commit == position and is_borne_out(failure, commit) }
  claim every failure in result { is_blame_right(failure, commit, falls_on(bad, failure)) }
  claim lost_minutes(result) == rerun_minutes(commit.runs)

  var failures = List<Failure>()
  for attempt in 0..commit.runs.size {
    invariant lost_minutes(failures) == rerun_minutes(commit.runs.first_items(attempt + 1))

    failures.append(failures_in(commit, position, attempt, bad))
  }

  failures
}

// The failures in one run share the minutes of the next.
fn failures_in(commit: Commit, position: Size, attempt: Size, bad: Set<BadDay>) -> List<Failure> {
  require attempt < commit.runs.size
  claim result.map(failure => failure.test) == commit.runs[attempt].failed
  claim every failure in result { failure.commit == position and is_borne_out(failure, commit) }
  claim every failure in result { is_blame_right(failure, commit, falls_on(bad, failure)) }
  claim lost_minutes(result) == match commit.runs.get(attempt + 1) {
    some(next) => next.waiting + next.running
    none => 0
  }

  run = commit.runs[attempt]
  rerun: read Run? = commit.runs.get(attempt + 1)
  waits = shares.split(rerun?.waiting else 0, run.failed.size, position)
  reruns = shares.split(rerun?.running else 0, run.failed.size, position)
  is_bad_day = bad.has(BadDay { machine: run.machine, day: commit.day })

  var failures = List<Failure>()
  for index, test in run.failed {
    invariant lost_minutes(failures) == waits[..index].sum() + reruns[..index].sum()

    failures.push(Failure {
      commit: position,
      attempt,
      day: commit.day,
      branch: commit.branch,
      machine: run.machine,
      test,
      cause: classify(commit, test, run.machine, is_bad_day),
      waiting: waits[index],
      rerunning: reruns[index],
    })
  }

  failures
}
