// Short ways for tests to write a history.
import ./history { Commit, Day, Minutes, Run }
import ./project { Branch, Machine, Test }

pub fn run(machine: Machine, failed: [Test], waiting: Minutes = 5, running: Minutes = 10) -> Run {
  Run { machine, waiting, running, failed }
}

pub fn commit(runs: [Run], day: Day = 0, branch: Branch = :main) -> Commit {
  Commit { day, branch, runs }
}

// A commit whose tests fail on `machine`, and then pass on ember.
pub fn flipped(machine: Machine, failed: [Test], day: Day = 0) -> Commit {
  commit([run(machine, failed), run(:ember, [])], day: day)
}
