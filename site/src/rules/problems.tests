import ./history { Commit }
import ./ledger { Ledger }
import ./samples { commit, flipped, run }

fn problems_in(commits: List<Commit>) -> List<Problem> {
  ledger = Ledger(commits)
  rank(ledger.failures, Groups(ledger))
}

fn ranking(commits: List<Commit>) -> List<(Cause, List<Test>, Int)> {
  problems_in(commits).map(it => (it.suspect.cause(), it.tests(), it.minutes()))
}

test "a group is one problem, and outranks a test that costs more than any of its members" {
  alone = List.filled(4, flipped(:atlas, [:upload]))
  together = List.filled(5, flipped(:atlas, [:login, :refund]))
  expect ranking(alone + together)
    == [(:unreliable, [:login, :refund], 75), (:unreliable, [:upload], 60)]
}

test "a test that never passed on a failing commit isn't listed as unreliable with its group" {
  broken = List.filled(5, commit([run(:atlas, [:login, :refund])]))
  expect ranking(broken + [flipped(:atlas, [:refund])])
    == [(:unreliable, [:refund], 15), (:breakage, [:login, :refund], 0)]
}

test "a bad machine is one problem, whichever tests it failed" {
  bad_days = [9, 2].flat_map(day => List.filled(3, flipped(:birch, Test.all, day: day)))
  [problem] = problems_in(bad_days) else panic("expected one problem")
  expect problem.suspect == :machine(:birch)
  expect problem.commit_count() == 6
  expect problem.days() == Span { first: 2, last: 9 }
}
