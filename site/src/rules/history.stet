// What a build server records: commits, and the runs of the test suite on each.
import ./project { Branch, Machine, Test }

pub const day_count = 112

// Day 0 is a Monday.
pub type Day = Int where 0 <= it < day_count

// All of a commit's runs happen on the day that it was pushed.
pub type Minutes = Int where 0 <= it <= 24 * 60

// A run tries every test once, so a test that isn't in `failed` passed. `waiting` is the time since
// the commit was pushed, or since its previous run ended.
pub data Run { machine: Machine, waiting: Minutes, running: Minutes, failed: List<Test> }
  where every later in 0..failed.size {
    every earlier in 0..later { failed[earlier] != failed[later] }
  }

// Every run after the first is a rerun, and only a run that failed is ever rerun.
pub data Commit {
  day: Day,
  branch: Branch,
  runs: List<Run>,
  hash: Text = "",
  author: Text = "",
  message: Text = "",
} where every attempt in 1..runs.size { not runs[attempt - 1].failed.is_empty() }

// Where a run is in a history: its commit's `position` among all the commits, and its `attempt`
// among that commit's runs. Both count from 0. The order of these is the order that runs go in.
pub data RunAt { position: Size, attempt: Size }
RunAt is Ordered

pub fn Run.passed(self, test: Test) -> Bool { not @failed.has(test) }

pub fn Commit.ever_passed(self, test: Test) -> Bool { @runs.any(run => run.passed(test)) }

pub fn Commit.passed_elsewhere(self, test: Test, machine: Machine) -> Bool {
  @runs.any(run => run.machine != machine and run.passed(test))
}
