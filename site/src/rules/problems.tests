import ./history { Commit }
import ./ledger { Ledger }
import ./samples { broken, commit, flipped, run }

fn problems_in(commits: List<Commit>) -> List<Problem> {
  ledger = Ledger(commits)
  rank(ledger.failures, Patterns(ledger))
}

fn ranking(commits: List<Commit>) -> List<(Cause, List<Test>, Int)> {
  problems_in(commits).map(it => (it.suspect.cause(), it.shown_tests(), it.minutes()))
}

test "a group is one problem, and outranks a test that costs more than any of its members" {
  alone = List.filled(4, flipped(:atlas, [:upload]))
  together = List.filled(5, flipped(:atlas, [:login, :refund]))
  expect ranking(alone + together)
    == [(:unreliable, [:login, :refund], 75), (:unreliable, [:upload], 60)]
}

test "a test that never passed on a failing commit isn't listed as unreliable with its group" {
  failing = List.filled(5, broken([:login, :refund]))
  expect ranking(failing + [flipped(:atlas, [:refund])])
    == [(:unreliable, [:refund], 15), (:breakage, [:login, :refund], 0)]
}

test "a bad machine is one problem, whichever tests it failed" {
  bad_days = [9, 2].flat_map(day => List.filled(3, flipped(:birch, Test.all, day: day)))
  [problem] = problems_in(bad_days) else panic("expected one problem")
  expect problem.suspect == :machine(:birch)
  expect problem.commit_count() == 6
  expect problem.days() == Span { first: 2, last: 9 }
}

test "stretches on the same commits are one problem, even if their tests aren't a group" {
  expect ranking(List.filled(2, broken([:login, :refund]))) == [(:breakage, [:login, :refund], 0)]
}

test "a group's stretches are separate problems if an end or the branch differs" {
  together = List.filled(5, broken([:login, :refund]))
  elsewhere = List.filled(2, broken([:login, :refund], branch: :release))
  lone = broken([:login, :refund], branch: :upgrades)
  found = problems_in(together + [broken([:login])] + elsewhere + [lone])
  expect found[..3].map(it => it.suspect) == [
    :stretch(Stretch { branch: :main, first: 0, last: 5 }),
    :stretch(Stretch { branch: :main, first: 0, last: 4 }),
    :stretch(Stretch { branch: :release, first: 6, last: 7 }),
  ]
  expect found.size == 4 and found[3].suspect is :isolated(_) and found[3].failures.size == 2
}
