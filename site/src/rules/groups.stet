// Groups the tests that keep failing together, since they probably share one fault.
import ./ledger { Failure, Ledger, lost_minutes }
import ./project { Test }

pub const min_shared_runs = 5

// A group is known by one of its tests, its leader. A test that fails alone leads itself.
pub type Groups { leaders: List<Test> }
  claim @leaders.size == Test.all.size

pub spec fn keep_failing_together(failures: [Failure], one: Test, other: Test) -> Bool {
  are_mostly_together(failures.filter(failure => failure.cause != :bad_machine), one, other)
    or are_mostly_together(failures.filter(failure => failure.cause == :unreliable), one, other)
}

// Both failed in at least 5 runs, and in at least half of the runs in which either did. The numbers
// are written out so that a slip in a constant is refused.
spec fn are_mostly_together(failures: [Failure], one: Test, other: Test) -> Bool {
  both = runs_with_both(failures, one, other)
  either = failures.count(it => it.test == one) + failures.count(it => it.test == other) - both

  both >= 5 and 2 * both >= either
}

// A test fails at most once in a run, so counting its failures counts runs.
spec fn runs_with_both(failures: [Failure], one: Test, other: Test) -> Int {
  failures.count(failure => failure.test == one and fails_beside(failures, failure, other))
}

spec fn fails_beside(failures: [Failure], failure: Failure, test: Test) -> Bool {
  any it in failures { it.at == failure.at and it.test == test }
}

pub fn Groups.new(ledger: Ledger) -> Groups {
  claim every one: Test {
    every other: Test {
      if keep_failing_together(ledger.failures, one, other) {
        result.leader(one) == result.leader(other)
      }
    }
  }

  // Only a chain of such pairs makes a group. So if some tests have no such tie to the rest, none
  // of them is grouped with the rest.
  claim every side: List<Test> {
    if has_no_tie_to_rest(ledger.failures, side) { result.keeps_apart(side) }
  }

  // A bad machine fails unrelated tests together, which says nothing about them.
  telling = ledger.failures.filter(failure => failure.cause != :bad_machine)

  // A bug fails its test on every run, which can outnumber the flukes that it shares with another.
  unreliable = ledger.failures.filter(failure => failure.cause == :unreliable)
  join(links(telling) + links(unreliable))
}

pub spec fn has_no_tie_to_rest(failures: [Failure], side: [Test]) -> Bool {
  every one: Test {
    every other: Test {
      if keep_failing_together(failures, one, other) { side.has(one) == side.has(other) }
    }
  }
}

pub spec fn Groups.keeps_apart(self, side: [Test]) -> Bool {
  every one: Test {
    every other: Test {
      if side.has(one) and not side.has(other) { @leader(one) != @leader(other) }
    }
  }
}

pub fn Groups.leader(self, test: Test) -> Test { @leaders[Int(test)] }

pub spec fn Groups.is_one_whole_group(self, tests: [Test]) -> Bool {
  every one in tests {
    every other: Test { tests.has(other) == (@leader(other) == @leader(one)) }
  }
}

// Each group's tests, with the group that cost most first.
pub fn Groups.by_cost(self, failures: [Failure]) -> List<List<Test>> {
  claim every test: Test {
    any group in result { group.has(test) }
  }

  claim every group in result { @is_one_whole_group(group) }

  by_leader = Test.all.group_by(test => @leader(test))
  members = by_leader.values()
  prove every test: Test {
    by_leader.get(@leader(test)) is some(group) and group.has(test)
  }

  prove every group in members { @is_one_whole_group(group) }

  costed = members.map(tests => (lost_minutes(failures.filter(it => tests.has(it.test))), tests))
  sorted = costed.sorted_by(((minutes, _)) => -minutes).map(((_, tests)) => tests)
  prove every group in members { sorted.has(group) }
  prove every group in sorted { members.has(group) }

  sorted
}

// Two tests are linked if both failed in at least half of the runs in which either did.
fn links(failures: [Failure]) -> List<(Test, Test)> {
  proved require failures.all_distinct(failure => (failure.at, failure.test))
  claim every one: Test {
    every other: Test {
      result.has((one, other)) == (one != other and are_mostly_together(failures, one, other))
    }
  }

  shared = shared_runs(failures)
  prove every test: Test {
    runs_with_both(failures, test, test) == failures.count(it => it.test == test)
  }

  var linked = List<(Test, Test)>()
  for (one, other), both in shared {
    invariant every pair: (Test, Test) {
      linked.has(pair)
        == (not _rest.has(pair)
          and pair.0 != pair.1
          and are_mostly_together(failures, pair.0, pair.1))
    }

    either = shared[(one, one)] + shared[(other, other)] - both
    prove shared[(one, one)] == runs_with_both(failures, one, one)
    if one != other and both >= min_shared_runs and both * 2 >= either { linked.push((one, other)) }
  }

  linked
}

// Counts the runs in which each pair of tests failed, including each test paired with itself.
fn shared_runs(failures: [Failure]) -> Map<(Test, Test), Int> {
  proved require failures.all_distinct(failure => (failure.at, failure.test))
  claim every pair: (Test, Test) {
    (result.get(pair) else 0) == runs_with_both(failures, pair.0, pair.1)
  }

  by_run = failures.group_by(failure => failure.at)
  var counts = Map<(Test, Test), Int>()
  for done, one in failures {
    invariant every pair: (Test, Test) {
      (counts.get(pair) else 0)
        == failures[..done].count(it => it.test == pair.0 and fails_beside(failures, it, pair.1))
    }

    run = by_run[one.at]
    prove run.all_distinct(it => it.test)
    prove every test: Test {
      fails_beside(failures, one, test) == run.any(it => it.test == test)
    }

    spec before = counts
    for paired, other in run {
      invariant every pair: (Test, Test) {
        is_paired = pair.0 == one.test and run[..paired].any(it => it.test == pair.1)
        (counts.get(pair) else 0) == (before.get(pair) else 0) + Int(is_paired)
      }

      counts.get_or_insert((one.test, other.test), 0) += 1
    }
  }

  counts
}

fn join(linked: [(Test, Test)]) -> Groups {
  claim every link in linked { result.leader(link.0) == result.leader(link.1) }
  claim every side: List<Test> {
    if every link in linked { side.has(link.0) == side.has(link.1) } { result.keeps_apart(side) }
  }

  var leaders = Test.all.list()
  for (one, other) in linked {
    invariant leaders.size == Test.all.size

    // If no link crosses a line, every test's leader stays on that test's side of it.
    invariant every side: List<Test> {
      if every link in linked { side.has(link.0) == side.has(link.1) } {
        every test: Test { side.has(leaders[Int(test)]) == side.has(test) }
      }
    }

    (kept, merged) = (leaders[Int(one)], leaders[Int(other)])
    leaders = leaders.map(leader => if leader == merged { kept } else { leader })
  }

  Groups { leaders }
}
