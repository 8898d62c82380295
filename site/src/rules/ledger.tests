import ./samples { Sketch, commit, flipped, from_sketches, run }

fn charges(commits: List<Commit>) -> List<(Test, Cause, Int, Int)> {
  Ledger(commits).failures.map(it => (it.test, it.cause, Int(it.waiting), Int(it.rerunning)))
}

test "three tests that fail in one run share one rerun" {
  runs = [run(:atlas, [:login, :refund, :upload], 99, 99), run(:birch, [], 7, 12)]
  expect charges([commit(runs)])
    == [(:login, :unreliable, 3, 4), (:refund, :unreliable, 2, 4), (:upload, :unreliable, 2, 4)]
}

test "a rerun is charged to the run before it, so the last run costs nothing" {
  runs = [run(:atlas, [:login]), run(:birch, [:login, :refund], 4, 10)]
  expect charges([commit(runs)])
    == [(:login, :breakage, 4, 10), (:login, :breakage, 0, 0), (:refund, :unreliable, 0, 0)]
}

test "passing on the next commit doesn't make a test unreliable" {
  fixed = [commit([run(:atlas, [:login])]), commit([run(:atlas, [])])]
  expect charges(fixed) == [(:login, :breakage, 0, 0)]
}

test "a machine takes the blame only for its own failures on its bad day" {
  bad_day = List.filled(3, flipped(:atlas, Test.all[..12]))
  ledger = Ledger(bad_day + [flipped(:birch, [:login]), flipped(:atlas, [:login], day: 1)])
  causes = ledger.failures.map(failure => failure.cause)
  expect causes == List.filled(36, Cause.bad_machine) + List.filled(2, Cause.unreliable)
}

test "every failure is entered once, with its day, branch and machine" (sketches: List<Sketch>) {
  commits = from_sketches(sketches)
  expected = commits.flat_map(it => {
    it.runs.flat_map(ran => ran.failed.map(test => (it.day, it.branch, ran.machine, test)))
  })

  expect Ledger(commits).failures.map(it => (it.day, it.branch, it.machine, it.test)) == expected
}

test "tests that always fail together cost the same in the long run" {
  failures = Ledger(List.filled(6, flipped(:atlas, [:login, :refund, :upload]))).failures
  chosen = each(Test.login, Test.refund, Test.upload)
  expect lost_minutes(failures.filter(failure => failure.test == chosen)) == 30
}
