import ./samples { commit, flipped, run }

test "a test that fails and then passes on one commit is unreliable" {
  expect classify(flipped(:atlas, [:login]), :login, :atlas, false) == :unreliable
}

test "the pass may come before the failure" {
  both = commit([run(:atlas, [:refund]), run(:birch, [:refund, :login])])
  expect classify(both, :login, :birch, false) == :unreliable
  expect classify(both, :refund, :birch, false) == :breakage
}

test "a failure that nobody reran is a breakage, even on a bad day" {
  expect classify(commit([run(:atlas, [:login])]), :login, :atlas, each(false, true)) == :breakage
}

test "a machine is blamed on its bad day, if another machine passed the test" {
  expect classify(flipped(:atlas, [:login]), :login, :atlas, true) == :bad_machine
  expect classify(flipped(:ember, [:login]), :login, :ember, true) == :unreliable
}
