// Finds the rows of commits through which a test stayed broken on one branch.
import json { Json }
import ./history { Commit }
import ./ledger { Failure, Ledger }
import ./project { Branch, Test }

part proofs/stretches

// `first` and `last` are positions in the whole history, so other branches' commits may lie between
// them. It names no test, so that tests which broke and recovered together have the same stretch.
pub data Stretch { branch: Branch, first: Size, last: Size }
pub Stretch is Json

// The test never passed on two or more of the branch's commits in a row, and no longer row would
// do.
spec fn is_stretch_of(test: Test, stretch: Stretch, commits: [Commit]) -> Bool {
  Stretch { branch, first, last } = stretch

  first < last < commits.size
    and commits[first].branch == branch
    and commits[last].branch == branch
    and never_passed(test, branch, commits, first, last)
    and every other, commit in commits {
      if commit.branch == branch and (other < first or other > last) {
        not never_passed(test, branch, commits, min(other, first), max(other, last))
      }
    }
}

pub spec fn never_passed(
  test: Test,
  branch: Branch,
  commits: [Commit],
  first: Int,
  last: Int,
) -> Bool {
  every position, commit in commits {
    if first <= position <= last and commit.branch == branch { not commit.ever_passed(test) }
  }
}

// The branch has no commit between these two positions.
spec fn are_adjacent(branch: Branch, commits: [Commit], earlier: Int, later: Int) -> Bool {
  earlier < later and every position, commit in commits {
    if earlier < position < later { commit.branch != branch }
  }
}

pub spec fn is_in_stretch(failure: Failure, stretch: Stretch, commits: [Commit]) -> Bool {
  is_stretch_of(failure.test, stretch, commits)
    and failure.branch == stretch.branch
    and stretch.first <= failure.at.position <= stretch.last
}

// The position of the commit where the stretch's tests passed again, if the branch has one.
pub fn Stretch.next_commit(self, commits: [Commit]) -> Size? {
  claim if result is some(next) { next < commits.size }
  claim every position, commit in commits {
    (result == position)
      == (commit.branch == @branch and are_adjacent(@branch, commits, @last, position))
  }

  for later in @last + 1..commits.size {
    if commits[later].branch == @branch { return later }
  }

  none
}

// Nobody is sent to the wrong commit. The test passed just before the one where it's said to have
// broken, never passed from there to the last, and passed where it's said to have passed again.
pub proof fn ends_are_right(ledger: Ledger, failure: Failure, stretch: Stretch) {
  require ledger.failures.has(failure), Stretches(ledger).around(failure) == stretch
  claim failure.cause == :breakage
  claim every position, commit in ledger.commits {
    if commit.branch == failure.branch and stretch.first <= position <= stretch.last {
      every run in commit.runs { run.failed.has(failure.test) }
    }
  }

  claim every position, commit in ledger.commits {
    is_just_before = commit.branch == failure.branch
      and are_adjacent(failure.branch, ledger.commits, position, stretch.first)
    if is_just_before or stretch.next_commit(ledger.commits) == position {
      any run in commit.runs { not run.failed.has(failure.test) }
    }
  }
}

// The stretch that each real breakage is in, if any, by its commit's position and its test.
pub type Stretches { found: Map<(Size, Test), Stretch> }

pub fn Stretches.new(ledger: Ledger) -> Stretches {
  claim every failure in ledger.failures {
    every stretch: Stretch {
      (result.around(failure) == stretch) == is_in_stretch(failure, stretch, ledger.commits)
    }
  }

  var found = Map<(Size, Test), Stretch>()
  for failure in ledger.failures {
    invariant every key, stretch in found {
      key.0 < ledger.commits.size and stretch_around(key.0, key.1, ledger.commits) == stretch
    }

    if stretch_around(failure.at.position, failure.test, ledger.commits) is some(stretch) {
      found[(failure.at.position, failure.test)] = stretch
    }
  }

  Stretches { found }
}

pub fn Stretches.around(self, failure: Failure) -> Stretch? {
  @found.get((failure.at.position, failure.test))
}

fn stretch_around(position: Size, test: Test, commits: [Commit]) -> Stretch? {
  require position < commits.size
  claim every stretch: Stretch {
    (result == stretch)
      == (is_stretch_of(test, stretch, commits)
        and commits[position].branch == stretch.branch
        and stretch.first <= position <= stretch.last)
  }

  if commits[position].ever_passed(test) { return none }

  branch = commits[position].branch
  var first = position, last = position
  for earlier in reverse 0..position {
    invariant first <= position and commits[first].branch == branch
    invariant never_passed(test, branch, commits, first, position)
    invariant are_adjacent(branch, commits, earlier - 1, first)

    if commits[earlier].branch != branch { continue }
    if commits[earlier].ever_passed(test) { break }
    first = earlier
  }

  for later in position + 1..commits.size {
    invariant position <= last < commits.size and commits[last].branch == branch
    invariant are_adjacent(branch, commits, last, later)

    if commits[later].branch != branch { continue }
    if commits[later].ever_passed(test) { break }
    last = later
  }

  // No other stretch of this test can have this commit.
  prove every other: Stretch {
    if is_stretch_of(test, other, commits)
        and other.branch == branch
        and other.first <= position <= other.last {
      other.first == first and other.last == last
    }
  }

  if first == last { none } else { Stretch { branch, first, last } }
}
