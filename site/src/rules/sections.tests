import ./history { Commit }
import ./ledger { Ledger }
import ./problems { Patterns, rank }
import ./project { Branch, Test }
import ./samples { broken, commit, flipped, run }

// Each section's first place and its problems' tests, as of day 20.
fn listing(commits: [Commit]) -> List<(Int, List<Test>)> {
  ledger = Ledger(commits.sorted_by(commit => commit.day))
  patterns = Patterns(ledger)
  found = sections_of(rank(ledger.failures, patterns), Standings(ledger, patterns, 20), 14)
  found.map(section => (section.first_place, section.problems.flat_map(it => it.shown_tests())))
}

fn flakes(test: Test, days: [Day]) -> List<Commit> {
  days.map(day => flipped(:atlas, [test], day: day))
}

// Isolated commits that cost as much as flakes do. The last is its branch's latest commit.
fn isolated(test: Test, days: [Day], branch: Branch) -> List<Commit> {
  days.flat_map(day => [
    commit([run(:atlas, [])], day: day, branch: branch),
    commit([run(:atlas, [test]), run(:ember, [test])], day: day, branch: branch),
  ])
}

test "a stretch that cost nothing comes first, and then the most recent minutes" {
  commits = flakes(:login, [1, 2, 13, 13, 14])
    + flakes(:refund, [1, 14, 20])
    + flakes(:upload, [1, 2, 3])
    + flakes(:rates, [1, 2, 3, 13])
    + flakes(:labels, [20])
    + flakes(:digest, [1, 2])
    + List.filled(2, broken([:cancel], branch: :release))
  expect listing(commits)
    == [(0, [:cancel, :refund, :login]), (3, [:rates, :upload]), (5, [:digest, :labels])]
}

test "isolated commits go among the other problems, below a stretch that cost less" {
  commits = isolated(:upload, [1, 15, 16], :release)
    + flakes(:login, [1, 2, 3, 20])
    + flakes(:refund, [14, 15, 20])
    + List.filled(2, broken([:cancel], branch: :upgrades))
  expect listing(commits)[0].1 == [:cancel, :refund, :upload, :login]
}

test "isolated commits that tie on recent minutes go by all their minutes" {
  commits = isolated(:upload, [1, 2, 3, 20], :release)
    + flakes(:login, [1, 2, 20])
    + flakes(:refund, [1, 2, 3, 4, 20])
  expect listing(commits)[0].1 == [:refund, :upload, :login]
}

test "problems that tie on recent minutes go by all their minutes, and then by which failed first" {
  commits = flakes(:login, [2, 3, 20]) + flakes(:refund, [1, 3, 20]) + flakes(:rates, [4, 5, 6, 20])
  expect listing(commits)[0].1 == [:rates, :refund, :login]
}

test "with no failures, every section is empty" {
  expect listing([]) == [(0, []), (0, []), (0, [])]
}
