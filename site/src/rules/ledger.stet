// Every failure in a history, with its cause and the minutes that it cost.
import ./bad_days { BadDay }
import ./cause { Cause, classify }
import ./history { Commit, Day, Minutes, Run, RunAt }
import ./project { Branch, Machine, Test }
import ./shares { is_even_split }

// One test failing in one run. `waiting` and `rerunning` are this failure's share of the rerun
// that followed.
pub data Failure {
  at: RunAt,
  day: Day,
  branch: Branch,
  machine: Machine,
  test: Test,
  cause: Cause,
  waiting: Minutes,
  rerunning: Minutes,
}

pub fn Failure.minutes(self) -> Int { @waiting + @rerunning }

pub fn lost_minutes(failures: [Failure]) -> Int { failures.sum(failure => failure.minutes()) }

// A ledger is worked out once from a whole history, and no other module can change it.
pub type Ledger { pub readonly commits: List<Commit>, pub readonly failures: List<Failure> }
  claim every failure in @failures {
    failure.at.position < @commits.size and is_borne_out(failure, @commits[failure.at.position])
  }
  claim every failure in @failures {
    is_blame_right(
      failure,
      @commits[failure.at.position],
      bad_days.is_bad_day(@commits, failure.machine, failure.day),
    )
  }
  // No failure is entered twice, and none is left out.
  claim @failures.all_distinct(failure => (failure.at, failure.test))
  claim every position, commit in @commits { accounts_for_commit(@failures, commit, position) }
  // A rerun's minutes count once, however many tests failed.
  claim lost_minutes(@failures) == @commits.sum(commit => rerun_minutes(commit.runs))

// The failure really happened, on that day, branch and machine. It's called a breakage if the test
// failed on every run of the commit, so it's only called unreliable, or put down to a machine, if
// the test also passed there.
pub spec fn is_borne_out(failure: Failure, commit: Commit) -> Bool {
  failure.at.attempt < commit.runs.size
    and commit.runs[failure.at.attempt].failed.has(failure.test)
    and failure.machine == commit.runs[failure.at.attempt].machine
    and failure.day == commit.day
    and failure.branch == commit.branch
    and (failure.cause == :breakage) == every run in commit.runs { run.failed.has(failure.test) }
}

// The machine is blamed exactly when it was having a bad day, and another one passed the test.
pub spec fn is_blame_right(failure: Failure, commit: Commit, was_bad_day: Bool) -> Bool {
  is_cleared = any run in commit.runs {
    run.machine != failure.machine and not run.failed.has(failure.test)
  }

  (failure.cause == :bad_machine) == (was_bad_day and is_cleared)
}

pub spec fn of_run(failures: [Failure], position: Int, attempt: Int) -> [Failure] {
  failures.filter(failure => failure.at.position == position and failure.at.attempt == attempt)
}

pub spec fn accounts_for_commit(failures: [Failure], commit: Commit, position: Int) -> Bool {
  every attempt in 0..commit.runs.size {
    accounts_for_run(of_run(failures, position, attempt), commit, attempt)
  }
}

// A run has a failure for each test that failed, and those share the minutes of the next run.
pub spec fn accounts_for_run(own: [Failure], commit: Commit, attempt: Int) -> Bool {
  run = commit.runs.get(attempt) else return false
  rerun = commit.runs.get(attempt + 1)

  own.map(failure => failure.test) == run.failed
    and lost_minutes(own) == minutes_after(commit, attempt)
    and is_even_split(own.map(failure => failure.waiting), rerun?.waiting else 0)
    and is_even_split(own.map(failure => failure.rerunning), rerun?.running else 0)
}

// The minutes of the rerun that followed a run, if there was one.
pub spec fn minutes_after(commit: Commit, attempt: Int) -> Int {
  match commit.runs.get(attempt + 1) {
    some(next) => next.waiting + next.running
    none => 0
  }
}

// The minutes of every run but the first.
spec fn rerun_minutes(runs: [Run]) -> Int {
  if runs.is_empty() { 0 } else { runs[1..].sum(run => run.waiting + run.running) }
}

pub fn Ledger.new(take commits: List<Commit>) -> Ledger {
  claim result.commits == commits

  bad = bad_days.find(commits)
  var failures = List<Failure>()
  for position, commit in commits {
    invariant every failure in failures { failure.at.position < position }
    invariant every done in 0..position { accounts_for_commit(failures, commits[done], done) }

    added = failures_on(commit, position, bad)
    prove every done in 0..=position {
      every attempt in 0..commits[done].runs.size {
        identical(
          of_run(failures + added, done, attempt),
          of_run(if done == position { added } else { failures }, done, attempt),
        )
      }
    } by {
      of_run_in_one_half(failures, added, done, attempt)
    }

    failures.append(added)
  }

  Ledger { commits, failures }
}

spec fn falls_on(bad: Set<BadDay>, failure: Failure) -> Bool {
  bad.has(BadDay { machine: failure.machine, day: failure.day })
}

fn failures_on(commit: Commit, position: Size, bad: Set<BadDay>) -> List<Failure> {
  claim every failure in result {
    failure.at.position == position and is_borne_out(failure, commit)
  }

  claim every failure in result { is_blame_right(failure, commit, falls_on(bad, failure)) }
  claim result.all_distinct(failure => (failure.at, failure.test))
  claim accounts_for_commit(result, commit, position)
  claim lost_minutes(result) == rerun_minutes(commit.runs)

  var failures = List<Failure>()
  for attempt in 0..commit.runs.size {
    invariant lost_minutes(failures) == rerun_minutes(commit.runs.first_items(attempt + 1))
    invariant every failure in failures { failure.at.attempt < attempt }

    added = failures_in(commit, position, attempt, bad)
    prove every done in 0..=attempt {
      identical(
        of_run(failures + added, position, done),
        if done == attempt { added } else { of_run(failures, position, done) },
      )
    } by {
      of_run_in_one_half(failures, added, position, done)
    }

    failures.append(added)
  }

  failures
}

// The failures in one run share the minutes of the next.
fn failures_in(commit: Commit, position: Size, attempt: Size, bad: Set<BadDay>) -> List<Failure> {
  require attempt < commit.runs.size
  claim result.map(failure => failure.test) == commit.runs[attempt].failed
  claim result.all_distinct(failure => (failure.at, failure.test))
  claim accounts_for_run(result, commit, attempt)
  claim every failure in result { failure.at.attempt == attempt }
  claim every failure in result {
    failure.at.position == position and is_borne_out(failure, commit)
  }

  claim every failure in result { is_blame_right(failure, commit, falls_on(bad, failure)) }
  claim lost_minutes(result) == minutes_after(commit, attempt)

  at = RunAt { position, attempt }
  run = commit.runs[attempt]
  rerun: read Run? = commit.runs.get(attempt + 1)
  waits = shares.split(rerun?.waiting else 0, run.failed.size, position)
  reruns = shares.split(rerun?.running else 0, run.failed.size, position)
  is_bad_day = bad.has(BadDay { machine: run.machine, day: commit.day })

  var failures = List<Failure>()
  for index, test in run.failed {
    invariant lost_minutes(failures) == waits[..index].sum() + reruns[..index].sum()
    invariant failures.map(failure => failure.waiting) == waits[..index]
    invariant failures.map(failure => failure.rerunning) == reruns[..index]

    failures.push(Failure {
      at,
      day: commit.day,
      branch: commit.branch,
      machine: run.machine,
      test,
      cause: classify(commit, test, run.machine, is_bad_day),
      waiting: waits[index],
      rerunning: reruns[index],
    })
  }

  failures
}

proof fn of_run_in_one_half(front: [Failure], back: [Failure], position: Int, attempt: Int) {
  claim if every it in back { it.at.position != position or it.at.attempt != attempt } {
    identical(of_run(front + back, position, attempt), of_run(front, position, attempt))
  }

  claim if every it in front { it.at.position != position or it.at.attempt != attempt } {
    identical(of_run(front + back, position, attempt), of_run(back, position, attempt))
  }
}
