import ./history { Commit }
import ./samples { commit, flipped, run }

fn times(count: Size, failed: [Test]) -> List<Commit> {
  List.filled(count, flipped(:atlas, failed))
}

fn grouped_with_login(commits: List<Commit>) -> List<Test> {
  groups = Groups(Ledger(commits))
  Test.all.filter(test => groups.leader(test) == groups.leader(:login))
}

test "tests are grouped once they've failed together five times" {
  expect grouped_with_login([]) == [:login]
  expect grouped_with_login(times(4, [:login, :refund])) == [:login]
  expect grouped_with_login(times(5, [:login, :refund])) == [:login, :refund]
}

test "a test that mostly fails by itself isn't grouped" {
  together = times(5, [:login, :refund])
  expect grouped_with_login(together + times(5, [:refund])) == [:login, :refund]
  expect grouped_with_login(together + times(6, [:refund])) == [:login]
}

test "a bug in one test doesn't part it from a test that's always unreliable with it" {
  broken = List.filled(6, commit([run(:atlas, [:refund])]))
  expect grouped_with_login(times(5, [:login, :refund]) + broken) == [:login, :refund]
}

test "links form chains, and separate chains stay apart" {
  chain = times(5, [:refund, :upload]) + times(5, [:login, :refund])
  expect grouped_with_login(chain + times(5, [:cancel, :facets])) == [:login, :refund, :upload]
}

test "a bad machine doesn't tie tests together" {
  expect grouped_with_login(times(9, Test.all[..12])) == [:login]
}

test "groups are listed by what they cost, and every test is in one" {
  ledger = Ledger(times(5, [:login, :refund]) + times(6, [:upload]))
  listed = Groups(ledger).by_cost(ledger.failures)
  expect listed[0] == [:upload] and listed[1] == [:login, :refund]
  expect listed.flatten().sorted_by(test => Int(test)) == Test.all
}
