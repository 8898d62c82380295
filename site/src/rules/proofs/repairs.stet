// The lemmas behind the claims about what a fix would save.
part of repairs

proof fn saves_on_commit(
  ledger: Ledger,
  patterns: Patterns,
  fixed: [Suspect],
  repairs: Repairs,
  position: Int,
) {
  require 0 <= position < ledger.commits.size
  require every it in ledger.failures {
    repairs.spares(it) == is_avoided(ledger, patterns, fixed, it.at.position, it.at.attempt)
  }

  spec spared = ledger.failures.filter(failure => repairs.spares(failure))
  claim lost_minutes(spared.filter(it => it.at.position == position))
    == avoided_minutes(ledger, patterns, fixed, position)

  commit = ledger.commits[position]
  adds_up_by_run(spared, position, commit.runs.size)
  prove every attempt in 0..commit.runs.size {
    lost_minutes(of_run(spared, position, attempt))
      == if is_avoided(ledger, patterns, fixed, position, attempt) {
        minutes_after(commit, attempt)
      } else {
        0
      }
  } by {
    spares_all_or_none(
      ledger.failures,
      repairs,
      position,
      attempt,
      is_avoided(ledger, patterns, fixed, position, attempt),
    )
  }
}

proof fn spares_all_or_none(
  failures: [Failure],
  repairs: Repairs,
  position: Int,
  attempt: Int,
  is_spared: Bool,
) {
  require every it in failures {
    if it.at.position == position and it.at.attempt == attempt { repairs.spares(it) == is_spared }
  }

  claim lost_minutes(of_run(failures.filter(failure => repairs.spares(failure)), position, attempt))
    == if is_spared { lost_minutes(of_run(failures, position, attempt)) } else { 0 }
}

proof fn adds_up_by_commit(failures: [Failure], count: Size) {
  claim lost_minutes(failures.filter(it => it.at.position < count)) == range_list(0, count)
    .sum(position => lost_minutes(failures.filter(it => it.at.position == position)))

  if count > 0 { adds_up_by_commit(failures, count - 1) }
}

proof fn adds_up_by_run(failures: [Failure], position: Int, count: Size) {
  claim lost_minutes(failures.filter(it => it.at.position == position and it.at.attempt < count))
    == range_list(0, count).sum(attempt => lost_minutes(of_run(failures, position, attempt)))

  if count > 0 { adds_up_by_run(failures, position, count - 1) }
}

// Only a run that failed is rerun, so each run before a failure's own has failures in the ledger.
proof fn earlier_runs_failed(ledger: Ledger, failure: Failure, earlier: Int) {
  require ledger.failures.has(failure), 0 <= earlier <= failure.at.attempt
  claim of_run(ledger.failures, failure.at.position, earlier).size > 0
}
