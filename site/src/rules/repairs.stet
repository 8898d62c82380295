// Works out which reruns would never have happened, if some problems had been fixed beforehand.
import ./groups { Groups }
import ./ledger { Failure, Ledger, of_run }
import ./problems { Suspect, suspect_of }

// The rerun that followed a run is avoided if that run, or an earlier one, would have passed.
pub spec fn is_avoided(
  ledger: Ledger,
  groups: Groups,
  fixed: [Suspect],
  position: Int,
  attempt: Int,
) -> Bool {
  any earlier in 0..=attempt {
    is_all_fixed(of_run(ledger.failures, position, earlier), groups, fixed)
  }
}

pub spec fn is_all_fixed(failures: [Failure], groups: Groups, fixed: [Suspect]) -> Bool {
  every failure in failures { fixed.has(suspect_of(failure, groups)) }
}

// For each commit that the fixes would have turned green, the first run that would have passed.
pub type Repairs { first_pass: Map<Size, Size> }

pub fn Repairs.new(ledger: Ledger, groups: Groups, fixed: [Suspect]) -> Repairs {
  claim every failure in ledger.failures {
    result.spares(failure) == is_avoided(ledger, groups, fixed, failure.commit, failure.attempt)
  }

  mended = mended_runs(ledger.failures, groups, fixed)
  repairs = from_earliest(mended)
  prove every failure in ledger.failures {
    every earlier in 0..=failure.attempt {
      mended.has((failure.commit, earlier))
        == is_all_fixed(of_run(ledger.failures, failure.commit, earlier), groups, fixed)
    }
  } by {
    earlier_runs_failed(ledger, failure, earlier)
  }

  repairs
}

// The runs that failed, but would have passed, each by its commit and attempt.
fn mended_runs(failures: [Failure], groups: Groups, fixed: [Suspect]) -> List<(Size, Size)> {
  claim every run: (Size, Size) {
    own = of_run(failures, run.0, run.1)
    result.has(run) == (own.size > 0 and is_all_fixed(own, groups, fixed))
  }

  by_run = failures.group_by(failure => (failure.commit, failure.attempt))
  prove every run, own in by_run { identical(own, of_run(failures, run.0, run.1)) }
  prove every run: (Size, Size) { by_run.has(run) == (of_run(failures, run.0, run.1).size > 0) }

  var mended = List<(Size, Size)>()
  for run, own in by_run {
    invariant every it: (Size, Size) {
      mended.has(it)
        == (by_run.has(it)
          and not _rest.has(it)
          and is_all_fixed(of_run(failures, it.0, it.1), groups, fixed))
    }

    if own.all(failure => fixed.has(suspect_of(failure, groups))) { mended.push(run) }
  }

  mended
}

fn from_earliest(mended: [(Size, Size)]) -> Repairs {
  claim every failure: Failure {
    result.spares(failure)
      == any run in mended { run.0 == failure.commit and run.1 <= failure.attempt }
  }

  var first_pass = Map<Size, Size>()
  for (position, attempt) in mended {
    first_pass[position] = min(attempt, first_pass.get(position) else attempt)
  }

  Repairs { first_pass }
}

// Whether the rerun that this failure led to would have been avoided.
pub fn Repairs.spares(self, failure: Failure) -> Bool {
  @first_pass.get(failure.commit) is some(attempt) and attempt <= failure.attempt
}

proof fn earlier_runs_failed(ledger: Ledger, failure: Failure, earlier: Int) {
  require ledger.failures.has(failure), 0 <= earlier <= failure.attempt
  claim of_run(ledger.failures, failure.commit, earlier).size > 0
}
