// Groups the tests that keep failing together, since they probably share one fault.
import ./ledger { Failure, Ledger, lost_minutes }
import ./project { Test }

pub const min_shared_runs = 5

// A group is known by one of its tests, its leader. A test that fails alone leads itself.
pub type Groups { leaders: List<Test> }
  claim @leaders.size == Test.all.size

pub fn Groups.new(ledger: Ledger) -> Groups { join(links(ledger.failures)) }

pub fn Groups.leader(self, test: Test) -> Test { @leaders[Int(test)] }

// Each group's tests, with the group that cost most first.
pub fn Groups.by_cost(self, failures: [Failure]) -> List<List<Test>> {
  members = Test.all.group_by(test => @leader(test)).values()
  costed = members.map(tests => (lost_minutes(failures.filter(it => tests.has(it.test))), tests))
  costed.sorted_by(((minutes, _)) => -minutes).map(((_, tests)) => tests)
}

// Two tests are linked if both failed in at least half of the runs in which either did.
fn links(failures: [Failure]) -> List<(Test, Test)> {
  shared = shared_runs(failures)
  var linked = List<(Test, Test)>()
  for (one, other), both in shared {
    either = shared[(one, one)] + shared[(other, other)] - both
    if one != other and both >= min_shared_runs and both * 2 >= either { linked.push((one, other)) }
  }

  linked
}

// Counts the runs in which each pair of tests failed, including each test paired with itself.
fn shared_runs(failures: [Failure]) -> Map<(Test, Test), Int> {
  // A bad machine fails unrelated tests together, which says nothing about them.
  telling = failures.filter(failure => failure.cause != :bad_machine)

  var counts = Map<(Test, Test), Int>()
  for run in telling.chunks_by(failure => (failure.commit, failure.attempt)) {
    for one in run {
      for other in run { counts.get_or_insert((one.test, other.test), 0) += 1 }
    }
  }

  counts
}

fn join(linked: [(Test, Test)]) -> Groups {
  claim every link in linked { result.leader(link.0) == result.leader(link.1) }

  var leaders = Test.all.list()
  for (one, other) in linked {
    (kept, merged) = (leaders[Int(one)], leaders[Int(other)])
    leaders = leaders.map(leader => if leader == merged { kept } else { leader })
  }

  Groups { leaders }
}
