// Short ways for tests to write a history.
import ./history { Commit, Day, Minutes, Run }
import ./project { Branch, Machine, Test }

pub fn run(machine: Machine, failed: [Test], waiting: Minutes = 5, running: Minutes = 10) -> Run {
  Run { machine, waiting, running, failed }
}

pub fn commit(runs: [Run], day: Day = 0, branch: Branch = :main) -> Commit {
  Commit { day, branch, runs }
}

// A commit whose tests fail on `machine`, and then pass on ember.
pub fn flipped(machine: Machine, failed: [Test], day: Day = 0) -> Commit {
  commit([run(machine, failed), run(:ember, [])], day: day)
}

// A commit whose tests fail on its only run.
pub fn broken(failed: [Test], day: Day = 0, branch: Branch = :main) -> Commit {
  commit([run(:atlas, failed)], day: day, branch: branch)
}

// A generated history uses few tests, machines and days, so that they often coincide.
pub type Few = Int where 0 <= it < 3
pub data RunSketch { machine: Few, waiting: u8, running: u8, failed: (Bool, Bool, Bool) }
pub data Sketch { day: Few, branch: Few, runs: List<RunSketch> }

pub fn from_sketches(sketches: [Sketch]) -> List<Commit> {
  sketches.map(
    sketch => commit(
      runs_until_green(sketch.runs),
      day: sketch.day,
      branch: Branch.all[sketch.branch],
    )
  )
}

fn runs_until_green(sketches: [RunSketch]) -> List<Run> {
  var runs = List<Run>()
  for sketch in sketches {
    flags = [sketch.failed.0, sketch.failed.1, sketch.failed.2]
    failed = Test.all[..3].filter(test => flags[Int(test)])
    runs.push(run(Machine.all[sketch.machine], failed, sketch.waiting, sketch.running))
    if failed.is_empty() { break }
  }

  runs
}
