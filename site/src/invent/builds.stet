// Invents sixteen weeks of commits, runs and retries. A seed always gives the same history.
import random { Rng }
import ../rules/history { Commit, Day, Run, day_count }
import ../rules/project { Branch, Machine, Test }
import ./faults { Fault }

pub data Invention { faults: List<Fault>, commits: List<Commit> }

const authors: List<Text> = [
  "Amara", "Bao", "Carmen", "Dmitri", "Esi", "Farid", "Greta", "Hiro", "Ines",
]

const verbs: List<Text> = [
  "Simplify", "Speed up", "Tidy", "Add logging to", "Validate", "Cache", "Translate", "Rework",
]

const subjects: List<Text> = [
  "the order summary", "address lookup", "the coupon form", "search suggestions", "stock alerts",
  "the invoice layout", "gift cards", "the sign-in page", "delivery estimates", "product photos",
]

// How busy each branch is, in the order of `Branch.all`.
const branch_weights = [4.0, 1.5, 2.0, 2.0, 1.5]

// How likely someone is to try again when the same test has failed once, twice, and three times.
const patience = [0.99, 0.8, 0.15]
const max_runs = 6

pub fn invent(seed: Int) -> Invention {
  var rng = random.new(seed)
  planted = faults.plant(edit rng)

  var commits = List<Commit>()
  for day in 0..day_count {
    count = if day % 7 < 5 { rng.between(20, 30) } else { rng.between(2, 5) }
    for _ in 0..count { commits.push(invent_commit(edit rng, planted, day)) }
  }

  Invention { faults: planted, commits }
}

fn invent_commit(edit rng: Rng, planted: [Fault], day: Day) -> Commit {
  branch = Branch.all[rng.weighted(branch_weights) else panic("the weights are positive")]

  var runs = List<Run>()
  while runs.is_empty() or is_retried(edit rng, runs) {
    machine = pick_machine(edit rng, runs.last()?.machine)
    runs.push(invent_run(edit rng, planted, day, branch, machine))
  }

  hash = rng.below(0x1000_0000).hex(7)
  author = pick(edit rng, authors)
  verb = pick(edit rng, verbs)
  Commit { day, branch, runs, hash, author, message: "{verb} {pick(edit rng, subjects)}" }
}

fn invent_run(edit rng: Rng, planted: [Fault], day: Day, branch: Branch, machine: Machine) -> Run {
  var struck = List<Test>()
  for fault in planted {
    if fault.reaches(day, branch, machine) { struck.append(fault.strike(edit rng)) }
  }

  waiting = rng.between(2, 20)
  running = rng.between(9, 15)
  Run { machine, waiting, running, failed: Test.all.filter(test => struck.has(test)) }
}

fn is_retried(edit rng: Rng, runs: [Run]) -> Bool {
  failed = runs[runs.size - 1].failed
  if failed.is_empty() or runs.size == max_runs { return false }

  is_stuck = failed.any(test => runs.all(run => not run.passed(test)))
  not is_stuck or (runs.size <= patience.size and rng.chance(patience[runs.size - 1]))
}

// A rerun is usually sent to a different machine.
fn pick_machine(edit rng: Rng, previous: Machine?) -> Machine {
  machine = pick(edit rng, Machine.all)
  if machine == previous { pick(edit rng, Machine.all) } else { machine }
}

fn pick<T: Copy>(edit rng: Rng, items: [T]) -> T { items[rng.below(items.size)] }
