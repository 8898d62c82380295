// Plants the faults that an invented history suffers from. The rules never see these.
import random { Rng }
import ../rules/cause { Cause }
import ../rules/filter { Span, all_days, allows }
import ../rules/history { Day, day_count }
import ../rules/project { Branch, Machine, Test }

// A fault strikes each run within its reach by `chance`. An empty list of branches or machines
// means all of them.
pub data Fault {
  story: Text,
  cause: Cause,
  tests: List<Test>,
  chance: F64,
  days: Span,
  branches: List<Branch> = [],
  machines: List<Machine> = [],
}

pub fn Fault.reaches(self, day: Day, branch: Branch, machine: Machine) -> Bool {
  @days.has(day) and allows(@branches, branch) and allows(@machines, machine)
}

// The tests that the fault fails in one run. A bad machine fails a different handful each time.
pub fn Fault.strike(self, edit rng: Rng) -> List<Test> {
  if not rng.chance(@chance) { return [] }
  if @cause != :bad_machine { return @tests }

  count = rng.between(5, 10)
  rng.sample(@tests, count)
}

const weak_spots: List<(Text, List<Test>)> = [
  ("The payment sandbox times out", [:pay_by_card, :refund, :receipt]),
  ("The search index is read before it's ready", [:autocomplete, :facets, :reindex]),
  ("Two tests race for one database row", [:row_locks, :reserve_stock]),
  ("A session leaks between tests", [:login, :refresh_token, :merge_guest]),
  ("The temp folder is cleaned too early", [:thumbnails, :upload]),
  ("A carrier's API limits its rate", [:labels, :rates]),
  ("An animation outlasts a fixed sleep", [:drag_and_drop]),
  ("A click lands before the calendar opens", [:date_picker]),
  ("A query has no ORDER BY", [:export_csv]),
  ("The mail queue is checked too soon", [:digest]),
]

const bugs: List<(Text, List<Test>)> = [
  ("Prices were rounded twice", [:totals, :apply_coupon, :sales_tax]),
  ("A migration dropped a column in use", [:migrations, :cancel]),
  ("Reset links expired at once", [:reset_password]),
  ("A quantity was sent as text", [:add_item]),
  ("A CSV header was renamed", [:export_csv]),
  ("Weights were read as pounds", [:rates]),
  ("Weeks began on the wrong day", [:date_picker]),
  ("A template lost a variable", [:digest]),
]

const ailments: List<Text> = [
  "The disk filled up",
  "A memory stick went bad",
  "The network dropped packets",
  "The clock drifted",
]

pub fn plant(edit rng: Rng) -> List<Fault> {
  var faults = List<Fault>()
  for place, (story, tests) in rng.sample(weak_spots, 6) {
    // A few tests cause most of the trouble, and some of them only for part of the time.
    chance = [0.07, 0.11, 0.025, 0.06, 0.012, 0.035][place] * (0.8 + 0.4 * rng.float())
    days = if place % 2 == 0 { all_days } else { spell(edit rng, 25, 55) }
    faults.push(Fault { story, cause: :unreliable, tests, chance, days })
  }

  for (story, tests) in rng.sample(bugs, 6) {
    days = spell(edit rng, 2, 4)
    branch = Branch.all[rng.below(Branch.all.size)]
    faults.push(Fault { story, cause: :breakage, tests, chance: 1.0, days, branches: [branch] })
  }

  stories = rng.sample(ailments, 2)
  for place, machine in rng.sample(Machine.all, 2) {
    days = spell(edit rng, 4, 12)
    faults.push(Fault {
      story: stories[place],
      cause: :bad_machine,
      tests: Test.all,
      chance: 0.92,
      days,
      machines: [machine],
    })
  }

  faults
}

// The days that a fault lasts. They start early in a week, so that even a few see some commits.
fn spell(edit rng: Rng, shortest: Int, longest: Int) -> Span {
  length = rng.between(shortest, longest)
  week = rng.below((day_count - length) / 7)
  first = week * 7 + rng.below(3)
  Span { first, last: first + length - 1 }
}
