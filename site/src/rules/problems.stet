// Sorts failures into likely problems, and ranks those by the minutes that they cost.
import json { Json }
import ./cause { Cause }
import ./filter { Filter, Span }
import ./groups { Groups }
import ./history { Day }
import ./ledger { Failure, Ledger, lost_minutes }
import ./project { Machine, Test }
import ./stretches { Stretch, Stretches, is_in_stretch }

// What someone would have to fix. Tests that are unreliable and were also broken are two problems.
// `isolated` stands for all of a group's real breakages that are in no stretch.
pub type Suspect =
  | unreliable(leader: Test)
  | stretch(Stretch)
  | isolated(leader: Test)
  | machine(Machine)

// People's browsers have ticks that were saved with these names (see plan.stet). Those call
// `isolated` "broken", and wouldn't be read if that changed.
pub Suspect is Json { isolated as "broken" }

// What the whole history shows about which failures belong together.
pub data Patterns { groups: Groups, stretches: Stretches }

pub fn Patterns.new(ledger: Ledger) -> Patterns {
  // A stretch's problem has every failure in a stretch with the same branch and ends, and no other.
  claim every failure in ledger.failures {
    every stretch: Stretch {
      (suspect_of(failure, result) == :stretch(stretch))
        == is_in_stretch(failure, stretch, ledger.commits)
    }
  }

  Patterns { groups: Groups(ledger), stretches: Stretches(ledger) }
}

pub fn suspect_of(failure: Failure, patterns: Patterns) -> Suspect {
  claim result.cause() == failure.cause
  claim match result {
    :unreliable(leader) =>
      failure.cause == :unreliable and leader == patterns.groups.leader(failure.test)
    :stretch(stretch) =>
      failure.cause == :breakage and patterns.stretches.around(failure) == stretch
    :isolated(leader) => failure.cause == :breakage
      and patterns.stretches.around(failure) is none
      and leader == patterns.groups.leader(failure.test)
    :machine(machine) => failure.cause == :bad_machine and machine == failure.machine
  }

  match failure.cause {
    :unreliable => :unreliable(patterns.groups.leader(failure.test))
    :breakage if patterns.stretches.around(failure) is some(stretch) => :stretch(stretch)
    :breakage => :isolated(patterns.groups.leader(failure.test))
    :bad_machine => :machine(failure.machine)
  }
}

pub fn Suspect.cause(self) -> Cause {
  match self {
    :unreliable(_) => :unreliable
    :stretch(_) | :isolated(_) => :breakage
    :machine(_) => :bad_machine
  }
}

pub data Problem { suspect: Suspect, failures: List<Failure> }

pub fn Problem.minutes(self) -> Int { lost_minutes(@failures) }

pub fn Problem.minutes_since(self, day: Day) -> Int {
  claim result == lost_minutes(@failures.filter(failure => failure.day >= day))

  @failures.sum(failure => if failure.day < day { 0 } else { failure.minutes() })
}

// The tests that have a failure showing. The roster has the hidden ones too.
pub fn Problem.shown_tests(self) -> List<Test> {
  claim every test in result {
    any failure in @failures { failure.test == test }
  }

  claim every failure in @failures { result.has(failure.test) }

  Test.all.filter(test => @failures.any(failure => failure.test == test))
}

pub fn Problem.commit_count(self) -> Int {
  Set.of(@failures.map(failure => failure.at.position)).size
}

pub fn Problem.days(self) -> Span? {
  days = @failures.map(failure => failure.day)
  Span.between(try days.min(), try days.max())
}

// Narrows `filter` to this problem's class, and to its machine or tests. So any other real
// breakages of those tests still show.
pub fn Problem.singled_out(self, filter: Filter) -> Filter {
  // It hides none of the problem's own failures that were showing, and shows no other class.
  claim every patterns: Patterns {
    every failure in @failures {
      if filter.shows(failure) and suspect_of(failure, patterns) == @suspect {
        result.shows(failure)
      }
    }
  }

  claim every failure: Failure {
    if result.shows(failure) { failure.cause == @suspect.cause() }
  }

  by_cause = Filter { ..filter, causes: [@suspect.cause()] }
  match @suspect {
    :machine(machine) => Filter { ..by_cause, machines: [machine] }
    :unreliable(_) | :stretch(_) | :isolated(_) => Filter { ..by_cause, tests: @shown_tests() }
  }
}

pub spec fn put_down_to(suspect: Suspect, failures: [Failure], patterns: Patterns) -> [Failure] {
  failures.filter(failure => suspect_of(failure, patterns) == suspect)
}

pub fn rank(failures: [Failure], patterns: Patterns) -> List<Problem> {
  claim result.sum(problem => problem.minutes()) == lost_minutes(failures)
  claim every place in 1..result.size { result[place - 1].minutes() >= result[place].minutes() }
  claim every problem in result {
    every failure in problem.failures { failure.cause == problem.suspect.cause() }
  }

  // Each suspect is listed once, with all of its failures and nobody else's.
  claim result.all_distinct(problem => problem.suspect)
  claim every failure in failures {
    any problem in result { problem.suspect == suspect_of(failure, patterns) }
  }

  claim every problem in result {
    problem.failures.size > 0
      and problem.failures == put_down_to(problem.suspect, failures, patterns)
  }

  var problems = List<Problem>()
  for done, failure in failures {
    invariant problems.all_distinct(problem => problem.suspect)
    invariant every it in failures[..done] {
      any problem in problems { problem.suspect == suspect_of(it, patterns) }
    }

    invariant every problem in problems {
      problem.failures.size > 0
        and problem.failures == put_down_to(problem.suspect, failures[..done], patterns)
    }

    invariant problems.sum(problem => problem.minutes()) == lost_minutes(failures[..done])

    suspect = suspect_of(failure, patterns)
    match problems.find_where(problem => problem.suspect == suspect) {
      some(place) => problems[place].failures.push(failure)
      none => problems.push(Problem { suspect, failures: [failure] })
    }
  }

  problems.sort_by(problem => -problem.minutes())
  problems
}
