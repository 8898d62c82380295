import ../rules/cause { Cause }
import ../rules/ledger { Ledger }

test "a seed always gives the same history, and another seed gives another" {
  expect invent(1) == invent(1)
  expect invent(1).commits != invent(2).commits
}

test "a history has commits every day, in order, and failures of every class" {
  commits = invent(each(0, 1, 2, -1, Int.max_value())).commits
  days = commits.map(commit => Int(commit.day))
  expect days.is_sorted() and Set.of(days).size == day_count
  expect commits.all(commit => commit.runs.size > 0)

  failures = Ledger(commits).failures
  for cause in Cause.all {
    expect failures.count(failure => failure.cause == cause) > 50
  }
}

test "nothing fails without a planted fault, and a planted bug fails every run that it reaches" {
  invented = invent(each(1, 2))
  for commit in invented.commits {
    for run in commit.runs {
      near = invented.faults.filter(fault => fault.reaches(commit.day, commit.branch, run.machine))
      expect run.failed.all(test => near.any(fault => fault.tests.has(test)))

      broken = near.filter(fault => fault.cause == :breakage).flat_map(fault => fault.tests)
      expect broken.all(test => run.failed.has(test))
    }
  }
}
