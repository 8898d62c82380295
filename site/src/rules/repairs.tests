import ./history { Commit }
import ./samples { Sketch, commit, flipped, from_sketches, run }

fn saved(commits: List<Commit>, fixed: [Suspect]) -> Int {
  ledger = Ledger(commits)
  Repairs(ledger, Patterns(ledger), fixed).saved(ledger.failures)
}

test "a rerun is only saved when everything that failed is fixed" {
  both = flipped(:atlas, [:login, :refund])
  expect saved([both], [:unreliable(:login)]) == 0
  expect saved([both], [:unreliable(:login), :unreliable(:refund)]) == 15
}

test "a run that would have passed saves every rerun after it, and none before" {
  twice = commit([run(:atlas, [:login]), run(:birch, [:refund], 1, 10), run(:comet, [], 2, 20)])
  expect saved([twice], [:unreliable(:login)]) == 33
  expect saved([twice], [:unreliable(:refund)]) == 22
}

test "fixing nothing saves nothing, and fixing everything saves it all" (sketches: List<Sketch>) {
  commits = from_sketches(sketches)
  ledger = Ledger(commits)
  patterns = Patterns(ledger)
  everything = ledger.failures.map(failure => suspect_of(failure, patterns))
  expect saved(commits, []) == 0
  expect saved(commits, everything) == lost_minutes(ledger.failures)
}
