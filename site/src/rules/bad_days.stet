// Finds the days on which a build machine, and not the tests, was at fault.
import ./history { Commit, Day }
import ./project { Machine, Test }

pub const min_commits = 3

// A few groups of unreliable tests can fail on most of a machine's commits by bad luck, so a bad
// day has to hit more tests than those would.
pub const min_tests = 12

pub data BadDay { machine: Machine, day: Day }

pub spec fn is_bad_day(commits: [Commit], machine: Machine, day: Day) -> Bool {
  is_often_contradicted(machine, commits.filter(commit => commit.day == day))
}

// The numbers are README.md's. They're written out so that a slip in a constant is refused.
spec fn is_often_contradicted(machine: Machine, commits: [Commit]) -> Bool {
  opaque

  claim if commits.is_empty() { not result }

  ran = commits.count(commit => commit.runs.any(run => run.machine == machine))
  contradicted = commits.count(commit => any test: Test { is_disputed(commit, machine, test) })
  tests = Test.all.count(test => any commit in commits { is_disputed(commit, machine, test) })

  contradicted >= 3 and tests >= 12 and 2 * contradicted >= ran
}

spec fn is_disputed(commit: Commit, machine: Machine, test: Test) -> Bool {
  (any run in commit.runs { run.machine == machine and run.failed.has(test) })
    and (any run in commit.runs { run.machine != machine and not run.failed.has(test) })
}

pub fn find(commits: [Commit]) -> Set<BadDay> {
  claim every it: BadDay { result.has(it) == is_bad_day(commits, it.machine, it.day) }

  var found = Set<BadDay>()
  by_day = commits.group_by(commit => commit.day)
  for day, that_day in by_day {
    invariant every it: BadDay {
      found.has(it) == (not _rest.has(it.day) and is_bad_day(commits, it.machine, it.day))
    }

    spec before = found
    for done, machine in Machine.all {
      invariant every it: BadDay {
        found.has(it)
          == (before.has(it)
            or (it.day == day and Int(it.machine) < done and is_bad_day(commits, it.machine, day)))
      }

      if is_at_fault(machine, that_day) { found.add(BadDay { machine, day }) }
    }
  }

  found
}

// A machine is at fault if other machines contradicted it on at least half the commits that it ran.
fn is_at_fault(machine: Machine, commits: [Commit]) -> Bool {
  claim result == is_often_contradicted(machine, commits)

  ran = commits.count(commit => commit.runs.any(run => run.machine == machine))
  disputes = commits.map(commit => disputed_tests(commit, machine))
  contradicted = disputes.count(tests => not tests.is_empty())
  prove every commit in commits {
    disputed_tests(commit, machine).is_empty()
      != any test: Test { is_disputed(commit, machine, test) }
  }

  prove contradicted
    == commits.count(commit => any test: Test { is_disputed(commit, machine, test) })
  if contradicted < min_commits or contradicted * 2 < ran { return false }

  disputed = disputes.flatten()
  different_tests = Test.all.count(test => disputed.has(test))
  prove every test: Test {
    disputed.has(test) == any commit in commits { is_disputed(commit, machine, test) }
  }

  prove different_tests
    == Test.all.count(test => any commit in commits { is_disputed(commit, machine, test) })

  different_tests >= min_tests
}

// The tests that failed on `machine`, but passed on another.
fn disputed_tests(commit: Commit, machine: Machine) -> List<Test> {
  claim every test: Test { result.has(test) == is_disputed(commit, machine, test) }

  failed = commit.runs.filter(run => run.machine == machine).flat_map(run => run.failed)
  failed.filter(test => commit.passed_elsewhere(test, machine))
}
