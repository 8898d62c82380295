// The tests that each problem involves. It's made from the whole history, so that no filter can
// change a problem's name.
import ./ledger { Ledger }
import ./problems { Patterns, Suspect, suspect_of }
import ./project { Test }

pub type Roster { involved: Set<(Suspect, Test)> }

pub fn Roster.new(ledger: Ledger, patterns: Patterns) -> Roster {
  // A problem names every test that its Fix would mend, and none just for the company that it
  // keeps.
  claim every suspect: Suspect {
    every test: Test {
      result.tests(suspect).has(test) == any failure in ledger.failures {
        failure.test == test and suspect_of(failure, patterns) == suspect
      }
    }
  }

  pairs = ledger.failures.map(failure => (suspect_of(failure, patterns), failure.test))
  Roster { involved: Set.of(pairs) }
}

pub fn Roster.tests(self, suspect: Suspect) -> List<Test> {
  Test.all.filter(test => @involved.has((suspect, test)))
}
