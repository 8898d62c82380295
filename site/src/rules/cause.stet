// How one failure of one test is classed.
import ./history { Commit }
import ./project { Machine, Test }

pub table Cause | label: Str        | plural: Str {
  unreliable    | "Unreliable test" | "Unreliable tests"
  breakage      | "Real breakage"   | "Real breakages"
  bad_machine   | "Bad machine"     | "Bad machines"
}

// Classes a failure of `test` on `machine`. `is_bad_day` says whether that machine was having one.
pub fn classify(commit: Commit, test: Test, machine: Machine, is_bad_day: Bool) -> Cause {
  // A broken test is never excused, and a commit is never blamed for a test that passed on it.
  claim (result == :breakage) == every run in commit.runs { run.failed.has(test) }
  spec is_cleared = any run in commit.runs { run.machine != machine and not run.failed.has(test) }
  claim (result == :bad_machine) == (is_bad_day and is_cleared)

  if not commit.ever_passed(test) { return :breakage }
  if is_bad_day and commit.passed_elsewhere(test, machine) { :bad_machine } else { :unreliable }
}
