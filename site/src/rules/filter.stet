// Chooses which runs and failures to show. A filter only selects from a finished ledger.
import ./cause { Cause }
import ./history { Day, day_count }
import ./ledger { Failure, Ledger, lost_minutes, minutes_after, of_run }
import ./project { Branch, Machine, Test }

// Both ends are included.
pub data Span { first: Day, last: Day } where first <= last

pub const all_days = Span { first: 0, last: day_count - 1 }

pub fn Span.between(one: Day, other: Day) -> Span {
  Span { first: min(one, other), last: max(one, other) }
}

pub fn Span.has(self, day: Day) -> Bool { @first <= day <= @last }

pub fn Span.length(self) -> Int { @last - @first + 1 }

// Moves the span without changing its length, so it stops at either end of the history.
pub fn Span.shifted(self, days: Int) -> Span {
  claim result.length() == @length()
  claim if days < 0 {
    result.first == max(@first + days, 0)
  } else {
    result.last == min(@last + days, day_count - 1)
  }

  step = days.clamp(-@first, all_days.last - @last)
  Span { first: @first + step, last: @last + step }
}

// An empty list lets everything through.
pub data Filter {
  days: Span = all_days,
  branches: List<Branch> = [],
  machines: List<Machine> = [],
  tests: List<Test> = [],
  causes: List<Cause> = [],
}

pub fn allows<T: Equal>(chosen: [T], item: T) -> Bool { chosen.is_empty() or chosen.has(item) }

pub fn Filter.shows_run(self, day: Day, branch: Branch, machine: Machine) -> Bool {
  spec is_hidden = day < @days.first
    or day > @days.last
    or (@branches.size > 0 and not @branches.has(branch))
    or (@machines.size > 0 and not @machines.has(machine))
  claim result == not is_hidden

  @days.has(day) and allows(@branches, branch) and allows(@machines, machine)
}

pub fn Filter.shows(self, failure: Failure) -> Bool {
  spec is_hidden = not @shows_run(failure.day, failure.branch, failure.machine)
    or (@tests.size > 0 and not @tests.has(failure.test))
    or (@causes.size > 0 and not @causes.has(failure.cause))
  claim result == not is_hidden

  @shows_run(failure.day, failure.branch, failure.machine)
    and allows(@tests, failure.test)
    and allows(@causes, failure.cause)
}

pub fn Filter.failures(self, ledger: Ledger) -> List<Failure> {
  // Each failure that shows is exactly as the whole history had it, cause and minutes included.
  claim every failure in result { ledger.failures.has(failure) }
  claim every failure in ledger.failures { result.has(failure) == @shows(failure) }
  claim result.all_distinct(failure => (failure.at, failure.test))

  // No filter makes a rerun count twice.
  claim every position, commit in ledger.commits {
    every attempt in 0..commit.runs.size {
      lost_minutes(of_run(result, position, attempt)) <= minutes_after(commit, attempt)
    }
  } by {
    hiding_adds_nothing(self, ledger.failures, position, attempt)
  }

  claim lost_minutes(result) <= lost_minutes(ledger.failures)

  ledger.failures.filter(failure => @shows(failure))
}

proof fn hiding_adds_nothing(filter: Filter, all: [Failure], position: Int, attempt: Int) {
  claim lost_minutes(of_run(all.filter(failure => filter.shows(failure)), position, attempt))
    <= lost_minutes(of_run(all, position, attempt))
}

// Whatever is hidden, a test that shows as unreliable both passed and failed on one commit.
pub proof fn unreliable_means_passed_and_failed(filter: Filter, ledger: Ledger) {
  claim every failure in filter.failures(ledger) {
    if failure.cause == :unreliable {
      runs = ledger.commits[failure.at.position].runs
      (any run in runs { run.failed.has(failure.test) })
        and (any run in runs { not run.failed.has(failure.test) })
    }
  }
}
