// Marks the board's verdicts against the faults that were really planted.
import ../rules/ledger { Failure }
import ./builds { Invention }
import ./faults { Fault }

// `right` is how many of the fault's failures the board put in the right class.
pub data Mark { fault: Fault, failures: Int = 0, right: Int = 0 }

pub fn mark(invention: Invention, failures: [Failure]) -> List<Mark> {
  var marks = invention.faults.map(fault => Mark { fault })
  for failure in failures {
    edit own = marks[invention.culprits[(failure.at, failure.test)]]
    own.failures += 1
    if failure.cause == own.fault.cause { own.right += 1 }
  }

  marks
}
