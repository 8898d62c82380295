// Works out which reruns would never have happened, if some problems had been fixed beforehand.
import ./groups { Groups }
import ./ledger { Failure, Ledger }
import ./problems { Suspect, suspect_of }

// For each commit that the fixes would have turned green, the first run that would have passed.
pub type Repairs { first_pass: Map<Size, Size> }

pub fn Repairs.new(ledger: Ledger, groups: Groups, fixed: [Suspect]) -> Repairs {
  var first_pass = Map<Size, Size>()
  for run in ledger.failures.chunks_by(failure => (failure.commit, failure.attempt)) {
    would_pass = run.all(failure => fixed.has(suspect_of(failure, groups)))
    if would_pass and not first_pass.has(run[0].commit) {
      first_pass[run[0].commit] = run[0].attempt
    }
  }

  Repairs { first_pass }
}

// Whether the rerun that this failure led to would have been avoided.
pub fn Repairs.spares(self, failure: Failure) -> Bool {
  @first_pass.get(failure.commit) is some(attempt) and attempt <= failure.attempt
}
