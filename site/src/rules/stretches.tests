import ./samples { broken, commit, flipped, run }

// The stretch of each failure, in the order in which they happened.
fn stretches_in(commits: List<Commit>) -> List<Stretch?> {
  ledger = Ledger(commits)
  stretches = Stretches(ledger)
  ledger.failures.map(failure => stretches.around(failure))
}

fn on_main(first: Size, last: Size) -> Stretch { Stretch { branch: :main, first, last } }

test "other branches' commits and idle days don't interrupt a stretch" {
  elsewhere = commit([run(:atlas, [])], branch: :release)
  expect stretches_in([broken([:login]), elsewhere, broken([:login], day: 40)])
    == [on_main(0, 2), on_main(0, 2)]
}

test "a stretch needs two commits of one branch" {
  expect stretches_in([broken([:login]), broken([:login], branch: :release)]) == [none, none]
  expect stretches_in([commit([run(:atlas, [:login]), run(:birch, [:login])])]) == [none, none]
}

test "a commit where the test passed ends a stretch, even if it also failed there" {
  failing = broken([:login])
  expect stretches_in([failing, failing, flipped(:atlas, [:login]), failing, failing])
    == [on_main(0, 1), on_main(0, 1), none, on_main(3, 4), on_main(3, 4)]
}

test "each test's stretch has its own ends" {
  both = broken([:login, :refund])
  expect stretches_in([broken([:login]), both, both])
    == [on_main(0, 2), on_main(0, 2), on_main(1, 2), on_main(0, 2), on_main(1, 2)]
}

test "only a commit of the same branch shows that a test passed again" {
  failing = broken([:login])
  commits = [failing, failing, commit([run(:atlas, [])], branch: :release), broken([:refund])]
  expect on_main(0, 1).next_commit(commits) == 3
  expect on_main(0, 1).next_commit(commits[..3]) is none
  expect on_main(0, 1).next_commit(commits[..2]) is none
}
