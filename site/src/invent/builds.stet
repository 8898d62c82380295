// Invents sixteen weeks of commits, runs and retries. A seed always gives the same history.
import random { Rng }
import ../rules/history { Commit, Day, Run, RunAt, day_count }
import ../rules/project { Branch, Machine, Test }
import ./faults { Fault }

// `culprits` says which of the faults was behind each failure, by its run and test.
pub data Invention {
  faults: List<Fault>,
  commits: List<Commit> = [],
  culprits: Map<(RunAt, Test), Int> = Map(),
}

const authors: List<Text> = [
  "Amara", "Bao", "Carmen", "Dmitri", "Esi", "Farid", "Greta", "Hiro", "Ines",
]

const verbs: List<Text> = [
  "Simplify", "Speed up", "Tidy", "Add logging to", "Validate", "Cache", "Translate", "Rework",
]

const subjects: List<Text> = [
  "the order summary", "address lookup", "the coupon form", "search suggestions", "stock alerts",
  "the invoice layout", "gift cards", "the sign-in page", "delivery estimates", "product photos",
]

// How busy each branch is, in the order of `Branch.all`.
const branch_weights = [4.0, 1.5, 2.0, 2.0, 1.5]

// How likely someone is to try again when the same test has failed once, twice, and three times.
const patience = [0.99, 0.8, 0.15]
const max_runs = 6

pub fn invent(seed: Int) -> Invention {
  var rng = random.new(seed)
  var invention = Invention { faults: faults.plant(edit rng) }
  for day in 0..day_count {
    count = if day % 7 < 5 { rng.between(20, 30) } else { rng.between(2, 5) }
    for _ in 0..count { invention.add_commit(edit rng, day) }
  }

  invention
}

fn Invention.add_commit(edit self, edit rng: Rng, day: Day) {
  branch = Branch.all[rng.weighted(branch_weights) else panic("the weights are positive")]

  var runs = List<Run>()
  while runs.is_empty() or is_retried(edit rng, runs) {
    machine = pick_machine(edit rng, runs.last()?.machine)
    struck = strikes(edit rng, @faults, day, branch, machine)
    at = RunAt { position: @commits.size, attempt: runs.size }
    for test, fault in struck { @culprits[(at, test)] = fault }
    runs.push(timed_run(edit rng, machine, Test.all.filter(test => struck.has(test))))
  }

  hash = rng.below(0x1000_0000).hex(7)
  author = pick(edit rng, authors)
  verb = pick(edit rng, verbs)
  message = "{verb} {pick(edit rng, subjects)}"
  @commits.push(Commit { day, branch, runs, hash, author, message })
}

// The tests that fail in one run, each with the position of its fault.
fn strikes(
  edit rng: Rng,
  planted: [Fault],
  day: Day,
  branch: Branch,
  machine: Machine,
) -> Map<Test, Int> {
  var struck = Map<Test, Int>()
  for position, fault in planted {
    if not fault.reaches(day, branch, machine) { continue }
    for test in fault.strike(edit rng) {
      // A broken test would have failed whatever else went wrong.
      if fault.cause == :breakage or not struck.has(test) { struck[test] = position }
    }
  }

  struck
}

fn timed_run(edit rng: Rng, machine: Machine, take failed: List<Test>) -> Run {
  waiting = rng.between(2, 20)
  running = rng.between(9, 15)
  Run { machine, waiting, running, failed }
}

fn is_retried(edit rng: Rng, runs: [Run]) -> Bool {
  failed = runs[runs.size - 1].failed
  if failed.is_empty() or runs.size == max_runs { return false }

  is_stuck = failed.any(test => runs.all(run => not run.passed(test)))
  not is_stuck or (runs.size <= patience.size and rng.chance(patience[runs.size - 1]))
}

// A rerun is usually sent to a different machine.
fn pick_machine(edit rng: Rng, previous: Machine?) -> Machine {
  machine = pick(edit rng, Machine.all)
  if machine == previous { pick(edit rng, Machine.all) } else { machine }
}

fn pick<T: Copy>(edit rng: Rng, items: [T]) -> T { items[rng.below(items.size)] }
