import ../rules/filter { all_days }
import ../rules/groups { Groups }
import ../rules/ledger { Ledger }
import ../rules/samples { commit, flipped, run }

test "an unreliable failure that nobody reran is marked wrong" {
  fault = Fault { story: "", cause: :unreliable, tests: [:login], chance: 0.5, days: all_days }
  commits = [flipped(:atlas, [:login]), commit([run(:atlas, [:login])])]
  var invention = Invention { faults: [fault], commits }
  for position in 0..2 { invention.culprits[(position, 0, :login)] = 0 }
  expect mark(invention, Ledger(commits).failures) == [Mark { fault, failures: 2, right: 1 }]
}

test "the board finds every planted bug, and gets most other failures right" {
  invention = builds.invent(each(0..20))
  marks = mark(invention, Ledger(invention.commits).failures)
  expect marks.all(it => it.fault.cause != :breakage or it.right == it.failures)
  expect marks.sum(it => it.right) * 100 >= marks.sum(it => it.failures) * 85
}

test "a weak spot that strikes often is one group, and shares it with no other weak spot" {
  set_time_limit(120s)
  invention = builds.invent(each(0..100))
  ledger = Ledger(invention.commits)
  groups = Groups(ledger)
  weak_spots = mark(invention, ledger.failures).filter(it => it.fault.cause == :unreliable)
  expect Set.of(weak_spots.map(it => groups.leader(it.fault.tests[0]))).size == weak_spots.size

  for spot in weak_spots.filter(it => it.right >= 10 * it.fault.tests.size) {
    expect Set.of(spot.fault.tests.map(test => groups.leader(test))).size == 1
  }
}
