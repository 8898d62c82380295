// Gathers the commits behind some failures, so that a person can check how they were classed.
import ./history { Commit }
import ./ledger { Failure, Ledger, lost_minutes }

// `asked` has the failures in question, and `all` has every failure on the commit, even hidden
// ones.
pub data Exhibit { key position: Size, commit: Commit, asked: List<Failure>, all: List<Failure> }

// The commit that cost most comes first.
pub fn exhibits(failures: [Failure], ledger: Ledger) -> List<Exhibit> {
  by_commit = ledger.failures.group_by(failure => failure.at.position)

  var found = List<Exhibit>()
  for position, asked in failures.group_by(failure => failure.at.position) {
    found.push(Exhibit {
      position,
      commit: ledger.commits[position],
      asked,
      all: by_commit[position],
    })
  }

  found.sort_by(exhibit => -lost_minutes(exhibit.asked))
  found
}
