// Works out which reruns would never have happened, if some problems had been fixed beforehand.
import ./filter { Filter }
import ./history { Day, RunAt }
import ./ledger { Failure, Ledger, lost_minutes, minutes_after, of_run }
import ./problems { Patterns, Suspect, suspect_of }

part proofs/repairs

// The rerun that followed a run is avoided if that run, or an earlier one, would have passed.
pub spec fn is_avoided(
  ledger: Ledger,
  patterns: Patterns,
  fixed: [Suspect],
  position: Int,
  attempt: Int,
) -> Bool {
  any earlier in 0..=attempt {
    is_all_fixed(of_run(ledger.failures, position, earlier), patterns, fixed)
  }
}

pub spec fn is_all_fixed(failures: [Failure], patterns: Patterns, fixed: [Suspect]) -> Bool {
  every failure in failures { fixed.has(suspect_of(failure, patterns)) }
}

// For the position of each commit that the fixes would have turned green, the first attempt that
// would have passed.
pub type Repairs { first_pass: Map<Size, Size> }

pub fn Repairs.new(ledger: Ledger, patterns: Patterns, fixed: [Suspect]) -> Repairs {
  claim every failure in ledger.failures {
    result.spares(failure)
      == is_avoided(ledger, patterns, fixed, failure.at.position, failure.at.attempt)
  }

  mended = mended_runs(ledger.failures, patterns, fixed)
  repairs = from_earliest(mended)
  prove every failure in ledger.failures {
    every earlier in 0..=failure.at.attempt {
      mended.has(RunAt { ..failure.at, attempt: earlier })
        == is_all_fixed(of_run(ledger.failures, failure.at.position, earlier), patterns, fixed)
    }
  } by {
    // `mended` only has runs that failed, but so did every run before this one.
    earlier_runs_failed(ledger, failure, earlier)
  }

  repairs
}

// The runs that failed, but would have passed.
fn mended_runs(failures: [Failure], patterns: Patterns, fixed: [Suspect]) -> List<RunAt> {
  claim every at: RunAt {
    own = of_run(failures, at.position, at.attempt)
    result.has(at) == (own.size > 0 and is_all_fixed(own, patterns, fixed))
  }

  by_run = failures.group_by(failure => failure.at)

  var mended = List<RunAt>()
  for at, own in by_run {
    if own.all(failure => fixed.has(suspect_of(failure, patterns))) { mended.push(at) }
  }

  mended
}

fn from_earliest(mended: [RunAt]) -> Repairs {
  claim every failure: Failure {
    result.spares(failure) == any at in mended {
      at.position == failure.at.position and at.attempt <= failure.at.attempt
    }
  }

  var first_pass = Map<Size, Size>()
  for at in mended {
    first_pass[at.position] = min(at.attempt, first_pass.get(at.position) else at.attempt)
  }

  Repairs { first_pass }
}

// Whether the rerun that this failure led to would have been avoided.
pub fn Repairs.spares(self, failure: Failure) -> Bool {
  @first_pass.get(failure.at.position) is some(attempt) and attempt <= failure.at.attempt
}

// How many of these failures' minutes would have been kept.
pub fn Repairs.saved(self, failures: [Failure]) -> Int {
  claim result == failures.sum(failure => if @spares(failure) { failure.minutes() } else { 0 })
  claim 0 <= result <= lost_minutes(failures)

  lost_minutes(failures.filter(failure => @spares(failure)))
}

pub fn Repairs.saved_since(self, failures: [Failure], day: Day) -> Int {
  claim result == failures.sum(it => if it.day >= day and @spares(it) { it.minutes() } else { 0 })

  @saved(failures.filter(failure => failure.day >= day))
}

// Over the whole history, the saving is the minutes of the avoided reruns, each taken once, however
// many of the fixed problems were behind it.
pub proof fn saved_rerun_counts_once(ledger: Ledger, patterns: Patterns, fixed: [Suspect]) {
  claim Repairs(ledger, patterns, fixed).saved(ledger.failures)
    == range_list(0, ledger.commits.size)
      .sum(position => avoided_minutes(ledger, patterns, fixed, position))

  repairs = Repairs(ledger, patterns, fixed)
  spared = ledger.failures.filter(failure => repairs.spares(failure))
  adds_up_by_commit(spared, ledger.commits.size)
  prove every position in 0..ledger.commits.size {
    lost_minutes(spared.filter(it => it.at.position == position))
      == avoided_minutes(ledger, patterns, fixed, position)
  } by {
    saves_on_commit(ledger, patterns, fixed, repairs, position)
  }
}

pub spec fn avoided_minutes(
  ledger: Ledger,
  patterns: Patterns,
  fixed: [Suspect],
  position: Int,
) -> Int {
  commit = ledger.commits.get(position) else return 0
  range_list(0, commit.runs.size).sum(attempt => {
    if is_avoided(ledger, patterns, fixed, position, attempt) {
      minutes_after(commit, attempt)
    } else {
      0
    }
  })
}

// It follows that the order of the ticks doesn't matter, and nor does a repeated one.
pub proof fn more_ticks_never_save_less(
  ledger: Ledger,
  patterns: Patterns,
  filter: Filter,
  fewer: [Suspect],
  more: [Suspect],
) {
  require every suspect in fewer { more.has(suspect) }
  claim Repairs(ledger, patterns, fewer).saved(filter.failures(ledger))
    <= Repairs(ledger, patterns, more).saved(filter.failures(ledger))

  prove every failure in filter.failures(ledger) {
    if Repairs(ledger, patterns, fewer).spares(failure) {
      Repairs(ledger, patterns, more).spares(failure)
    }
  }
}
