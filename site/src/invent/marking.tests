import ../rules/filter { Span, all_days }
import ../rules/groups { Groups }
import ../rules/history { RunAt }
import ../rules/ledger { Ledger }
import ../rules/problems { Patterns, Suspect, suspect_of }
import ../rules/samples { broken, commit, flipped, run }
import ../rules/status { Standings }

test "an unreliable failure that nobody reran is marked wrong" {
  fault = Fault { story: "", cause: :unreliable, tests: [:login], chance: 0.5, days: all_days }
  commits = [flipped(:atlas, [:login]), commit([run(:atlas, [:login])])]
  var invention = Invention { faults: [fault], commits }
  for position in 0..2 {
    invention.culprits[(RunAt { position, attempt: 0 }, :login)] = 0
  }

  expect mark(invention, Ledger(commits).failures) == [Mark { fault, failures: 2, right: 1 }]
}

test "the board finds every planted bug, and gets most other failures right" {
  invention = builds.invent(each(0..20))
  marks = mark(invention, Ledger(invention.commits).failures)
  expect marks.all(it => it.fault.cause != :breakage or it.right == it.failures)
  expect marks.sum(it => it.right) * 100 >= marks.sum(it => it.failures) * 85
}

test "a weak spot that strikes often is one group, and shares it with no other weak spot" {
  set_time_limit(120s)
  invention = builds.invent(each(0..100))
  ledger = Ledger(invention.commits)
  groups = Groups(ledger)
  weak_spots = mark(invention, ledger.failures).filter(it => it.fault.cause == :unreliable)
  expect Set.of(weak_spots.map(it => groups.leader(it.fault.tests[0]))).size == weak_spots.size

  for spot in weak_spots.filter(it => it.right >= 10 * it.fault.tests.size) {
    expect Set.of(spot.fault.tests.map(test => groups.leader(test))).size == 1
  }
}

// How one class's statuses did, with each fault and problem counted once a day. Of the `missed`
// faults, `unseen` had yet to fail anything. Of the `false_alarms`, `lingering` stood for a fault
// that had ended.
data Score {
  live_faults: Int = 0,
  missed: Int = 0,
  unseen: Int = 0,
  ongoing: Int = 0,
  false_alarms: Int = 0,
  lingering: Int = 0,
}

// The source of README.md's figures for statuses, with a score for each of `Cause.all`.
fn status_scores(first_seed: Int, last_seed: Int, days: Span = all_days) -> List<Score> {
  var scores = List.filled(3, Score {})
  for seed in first_seed..=last_seed { score_statuses(edit scores, builds.invent(seed), days) }

  scores
}

// A problem stands for each fault of its own class that has caused one of its failures so far.
fn score_statuses(edit scores: List<Score>, invention: Invention, days: Span) {
  ledger = Ledger(invention.commits)
  patterns = Patterns(ledger)

  var first_days = Map<(Int, Suspect), Int>()
  for failure in reverse ledger.failures {
    culprit = invention.culprits[(failure.at, failure.test)]
    first_days[(culprit, suspect_of(failure, patterns))] = failure.day
  }

  for day in days.first..=days.last {
    caused = first_days.keys().filter(pair => first_days[pair] <= day)
    matched = caused.filter(pair => invention.faults[pair.0].cause == pair.1.cause())
    suspects = Set.of(caused.map(pair => pair.1)).keys()
    ongoing = Standings(ledger, patterns, day).ongoing_among(suspects)

    for place, fault in invention.faults {
      if not fault.days.has(day) { continue }
      edit score = scores[Int(fault.cause)]
      score.live_faults += 1
      if not matched.any(pair => pair.0 == place and ongoing.has(pair.1)) { score.missed += 1 }
      if not caused.any(pair => pair.0 == place) { score.unseen += 1 }
    }

    for suspect in ongoing {
      edit score = scores[Int(suspect.cause())]
      score.ongoing += 1
      own = matched.filter(pair => pair.1 == suspect)
      if own.any(pair => invention.faults[pair.0].days.has(day)) { continue }
      score.false_alarms += 1
      if not own.is_empty() { score.lingering += 1 }
    }
  }
}

// Scores a bug that's live on days 1 to 3, fails these commits on day 2, and is seen to pass on
// day 8.
fn score_of_bug(commit_count: Size) -> Score {
  days = Span { first: 1, last: 3 }
  fault = Fault { story: "", cause: :breakage, tests: [:login], chance: 1.0, days }
  failed = List.filled(commit_count, broken([:login], day: 2))
  var invention = Invention {
    faults: [fault],
    commits: failed + [commit([run(:atlas, [])], day: 8)],
  }

  for position in 0..commit_count {
    invention.culprits[(RunAt { position, attempt: 0 }, :login)] = 0
  }

  var scores = List.filled(3, Score {})
  score_statuses(edit scores, invention, all_days)
  scores[1]
}

test "a bug is missed until its branch has a commit, and lingers until the branch has another" {
  expect score_of_bug(each(1, 2))
    == Score { live_faults: 3, missed: 1, unseen: 1, ongoing: 6, false_alarms: 4, lingering: 4 }
}

test "a live bug that has failed anything is always called ongoing" {
  set_time_limit(120s)

  // History 142 is the first with a bug whose problem is "Isolated commits".
  (first_seed, last_seed) = each((0, 9), (142, 142))
  bugs = status_scores(first_seed, last_seed)[1]
  expect bugs.missed == bugs.unseen and bugs.missed < bugs.live_faults
}
