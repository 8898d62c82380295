// The lemmas behind the claim that a breakage is ongoing until it has been seen to pass.
part of status

proof fn fails_again_in_same_problem(
  ledger: Ledger,
  patterns: Patterns,
  failure: Failure,
  later: Size,
) {
  require identical(patterns, Patterns(ledger))
  require ledger.failures.has(failure), failure.at.position < later < ledger.commits.size
  require ledger.commits[later].branch == failure.branch, ledger.commits[later].runs.size > 0
  require never_passed(failure.test, failure.branch, ledger.commits, failure.at.position, later)
  claim any it in ledger.failures {
    it.at.position == later and suspect_of(it, patterns) == suspect_of(failure, patterns)
  }

  // The ledger has the later failure too, and one stretch covers both.
  is_entered(ledger, later, failure.test)
  row_is_in_a_stretch(failure.test, ledger.commits, failure.at.position, later)
}

proof fn is_entered(ledger: Ledger, position: Size, test: Test) {
  require position < ledger.commits.size, ledger.commits[position].runs.size > 0
  require ledger.commits[position].runs[0].failed.has(test)
  claim any it in ledger.failures { it.at.position == position and it.test == test }

  prove of_run(ledger.failures, position, 0).map(it => it.test).has(test)
}
