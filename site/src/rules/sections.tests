import ./history { Commit }
import ./ledger { Ledger }
import ./problems { Patterns, rank }
import ./project { Test }
import ./samples { broken, flipped }

// Each section's first place and its problems' tests, as of day 20.
fn listing(commits: [Commit]) -> List<(Int, List<Test>)> {
  ledger = Ledger(commits.sorted_by(commit => commit.day))
  patterns = Patterns(ledger)
  found = sections_of(rank(ledger.failures, patterns), Standings(ledger, patterns, 20), 14)
  found.map(section => (section.first_place, section.problems.flat_map(it => it.shown_tests())))
}

fn flakes(test: Test, days: [Day]) -> List<Commit> {
  days.map(day => flipped(:atlas, [test], day: day))
}

test "a breakage that cost nothing comes first, and then the most recent minutes" {
  commits = flakes(:login, [1, 2, 13, 13, 14])
    + flakes(:refund, [1, 14, 20])
    + flakes(:upload, [1, 2, 3])
    + flakes(:rates, [1, 2, 3, 13])
    + flakes(:labels, [20])
    + flakes(:digest, [1, 2])
    + [broken([:cancel], branch: :release)]
  expect listing(commits)
    == [(0, [:cancel, :refund, :login]), (3, [:rates, :upload]), (5, [:digest, :labels])]
}

test "problems that tie on recent minutes go by all their minutes, and then by which failed first" {
  commits = flakes(:login, [2, 3, 20]) + flakes(:refund, [1, 3, 20]) + flakes(:rates, [4, 5, 6, 20])
  expect listing(commits)[0].1 == [:rates, :refund, :login]
}

test "with no failures, every section is empty" {
  expect listing([]) == [(0, []), (0, []), (0, [])]
}
