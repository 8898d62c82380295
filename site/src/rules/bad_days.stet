// Finds the days on which a build machine, and not the tests, was at fault.
import ./history { Commit, Day }
import ./project { Machine, Test }

pub const min_commits = 3

// A few groups of unreliable tests can fail on most of a machine's commits by bad luck, so a bad
// day has to hit more tests than those would.
pub const min_tests = 12

pub data BadDay { machine: Machine, day: Day }

pub fn find(commits: [Commit]) -> Set<BadDay> {
  var found = Set<BadDay>()
  for day, that_day in commits.group_by(commit => commit.day) {
    for machine in Machine.all {
      if is_at_fault(machine, that_day) { found.add(BadDay { machine, day }) }
    }
  }

  found
}

// A machine is at fault if other machines contradicted it on at least half the commits that it ran.
fn is_at_fault(machine: Machine, commits: [Commit]) -> Bool {
  ran = commits.count(commit => commit.runs.any(run => run.machine == machine))
  disputes = commits.map(commit => disputed_tests(commit, machine))
  contradicted = disputes.count(tests => not tests.is_empty())
  different_tests = Set.of(disputes.flatten()).size

  contradicted >= min_commits and contradicted * 2 >= ran and different_tests >= min_tests
}

// The tests that failed on `machine`, but passed on another.
fn disputed_tests(commit: Commit, machine: Machine) -> List<Test> {
  failed = commit.runs.filter(run => run.machine == machine).flat_map(run => run.failed)
  failed.filter(test => commit.passed_elsewhere(test, machine))
}
