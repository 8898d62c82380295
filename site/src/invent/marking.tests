import ../rules/filter { all_days }
import ../rules/ledger { Ledger }
import ../rules/samples { commit, flipped, run }

test "an unreliable failure that nobody reran is marked wrong" {
  fault = Fault { story: "", cause: :unreliable, tests: [:login], chance: 0.5, days: all_days }
  commits = [flipped(:atlas, [:login]), commit([run(:atlas, [:login])])]
  var invention = Invention { faults: [fault], commits }
  for position in 0..2 { invention.culprits[(position, 0, :login)] = 0 }
  expect mark(invention, Ledger(commits).failures) == [Mark { fault, failures: 2, right: 1 }]
}

test "the board finds every planted bug, and gets most other failures right" {
  invention = builds.invent(each(0..20))
  marks = mark(invention, Ledger(invention.commits).failures)
  expect marks.all(it => it.fault.cause != :breakage or it.right == it.failures)
  expect marks.sum(it => it.right) * 100 >= marks.sum(it => it.failures) * 85
}
