import ../model
import ./project { Machine, Test }
import ./samples { broken, commit, flipped, run }

// The standing of the problem that has the history's first failure.
fn standing(commits: List<Commit>, day: Day) -> Standing? {
  ledger = Ledger(commits)
  patterns = Patterns(ledger)
  Standings(ledger, patterns, day).of(suspect_of(ledger.failures[0], patterns))
}

fn statuses(commits: List<Commit>, days: [Day]) -> List<Status?> {
  days.map(day => standing(commits, day)?.status)
}

fn green(day: Day, branch: Branch = :main, machine: Machine = :birch) -> Commit {
  commit([run(machine, [])], day: day, branch: branch)
}

fn flake(day: Day) -> Commit { flipped(:birch, [:login], day: day) }

fn sick_day(day: Day) -> List<Commit> { List.filled(3, flipped(:birch, Test.all, day: day)) }

test "an unreliable problem is rare until its third commit, and then ongoing for seven days" {
  commits: List<Commit> = [flake(1), flake(2), flake(20), flake(40)]
  expect statuses(commits, [0, 1, 19, 20, 26, 27, 39, 40])
    == [none, :rare, :rare, :ongoing, :ongoing, :quiet, :quiet, :ongoing]
  expect standing(commits, 39) == Standing { status: :quiet, last_failed: 20 }
}

test "many failures on two commits are still rare" {
  twice = commit([run(:atlas, [:login]), run(:birch, [:login]), run(:comet, [])])
  expect statuses([twice, twice], [0]) == [:rare]
}

test "a stretch is ongoing until its own branch has another commit, however long that takes" {
  commits: List<Commit> = [
    broken([:login], day: 1),
    broken([:login], day: 2),
    green(3, branch: :release),
    green(50),
  ]
  expect statuses(commits, [0, 1, 2, 49, 50]) == [none, :ongoing, :ongoing, :ongoing, :quiet]
}

test "isolated commits are rare until the third, except while one is a branch's latest" {
  commits = [1, 20, 40].flat_map(day => [broken([:login], day: day), green(day + 1)])
  expect statuses(commits, [0, 1, 2, 20, 39, 40, 41])
    == [none, :ongoing, :rare, :ongoing, :rare, :ongoing, :quiet]
}

test "many failures on two isolated commits are still rare" {
  thrice = commit(List.filled(3, run(:atlas, [:login])))
  expect statuses([thrice, green(0), thrice, green(1)], [0, 1]) == [:ongoing, :rare]
}

test "a test's flakes and stretches don't count toward its isolated commits" {
  commits = [broken([:login]), green(0), flake(0), flake(0)] + List.filled(2, broken([:login]))
  expect statuses(commits, [0]) == [:rare]
}

test "a one-off is ongoing until its own branch has another commit, however long that takes" {
  commits: List<Commit> = [
    broken([:login], branch: :release),
    green(1),
    green(50, branch: :release),
  ]
  expect statuses(commits, [0, 1, 49, 50]) == [:ongoing, :ongoing, :ongoing, :rare]
}

test "three isolated commits are ongoing while any is a branch's latest, even the oldest" {
  commits: List<Commit> = [
    broken([:login], branch: :release),
    broken([:login]),
    green(0),
    broken([:login], day: 1),
    green(2),
    green(3, branch: :release),
    broken([:login], day: 4),
  ]
  expect statuses(commits, [2, 3, 4, 111]) == [:ongoing, :quiet, :ongoing, :ongoing]
}

test "a machine is quiet after its own third clean run, until it has another bad day" {
  commits = sick_day(1)
    + [green(2), green(3), green(4, machine: :atlas), green(30), flake(31)]
    + sick_day(40)
  expect statuses(commits, [0, 1, 29, 30, 31, 39, 40, 111])
    == [none, :ongoing, :ongoing, :quiet, :quiet, :quiet, :ongoing, :ongoing]
  expect standing(commits, 39) == Standing { status: :quiet, last_failed: 1 }
}

test "a failure of any class breaks a machine's row of clean runs" {
  spoiler = each(flake(2), commit([run(:birch, [:login])], day: 2))
  commits = sick_day(0) + [green(1), green(1), spoiler, green(3), green(4), green(5)]
  expect statuses(commits, [3, 4, 5]) == [:ongoing, :ongoing, :quiet]
}

test "a clean rerun of the last commit that a machine failed counts, and earlier runs don't" {
  retried = commit([run(:birch, [:login]), run(:ember, [:refund]), run(:birch, [])])
  commits = sick_day(0) + [green(0), green(0), green(0), retried, green(1), green(2)]
  expect statuses(commits, [0, 1, 2]) == [:ongoing, :ongoing, :quiet]
}

test "every problem's status agrees with the plain model, on every day of a history" {
  set_time_limit(120s)
  seed = each(2, 11, 96, 142)
  ledger = Ledger(model.commits(seed))
  patterns = Patterns(ledger)
  suspects = ledger.failures.group_by(it => suspect_of(it, patterns)).keys()

  entries = model.entries(seed)
  groups = model.groups(entries)
  wholes = entries.group_by(it => model.culprit(it, groups)).values()
  for day in 0..112 {
    standings = Standings(ledger, patterns, day)
    expect suspects.map(suspect => Text(standings.status(suspect)?.name else "unseen"))
      == wholes.map(whole => model.status(whole, ledger.commits, day))
  }
}
