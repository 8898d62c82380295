// Judges whether each problem is still going on at the end of a day. It sees no filter or tick.
import ./filter { Span }
import ./history { Commit, Day }
import ./ledger { Failure, Ledger, of_run }
import ./problems { Patterns, Suspect, suspect_of }
import ./project { Branch, Machine, Test }
import ./recovery { has_recovered, is_well_again }
import ./stretches { never_passed, row_is_in_a_stretch }

part proofs/status

pub const recent_days = 7
pub const min_commits_to_judge = 3

pub type Status = ongoing | quiet | rare

pub data Standing { status: Status, last_failed: Day }

// The day from which minutes count as recent, when these dates are chosen.
pub fn first_recent_day(days: Span) -> Day {
  claim result == max(days.first, days.last - 6)

  if days.length() <= recent_days { days.first } else { days.last + 1 - recent_days }
}

// How each problem stood at the end of one day. One that hadn't yet failed has no standing.
pub type Standings { found: Map<Suspect, Standing> }

spec fn so_far(suspect: Suspect, ledger: Ledger, patterns: Patterns, day: Day) -> [Failure] {
  ledger.failures.filter(it => it.day <= day).filter(it => suspect_of(it, patterns) == suspect)
}

spec fn is_due(
  standing: Standing,
  suspect: Suspect,
  own: [Failure],
  commits: [Commit],
  day: Day,
) -> Bool {
  standing.status == due_status(suspect, own, commits, day)
    and (any it in own { it.day == standing.last_failed })
    and (every it in own { it.day <= standing.last_failed })
}

// README.md's rule, stated apart from `judge` so that one slip can't change both. Its numbers are
// written out so that a slip in a constant is refused.
spec fn due_status(suspect: Suspect, own: [Failure], commits: [Commit], day: Day) -> Status {
  is_on_a_latest = any it in own { is_latest(it.at.position, commits, day) }
  failed_this_week = any it in own { it.day >= day - 6 }

  match suspect {
    :unreliable(_) if not is_on_three_commits(own) => :rare
    :unreliable(_) => if failed_this_week { :ongoing } else { :quiet }
    :stretch(_) => if is_on_a_latest { :ongoing } else { :quiet }
    :isolated(_) if is_on_a_latest => :ongoing
    :isolated(_) => if is_on_three_commits(own) { :quiet } else { :rare }
    :machine(machine) => if is_well_again(machine, own, commits, day) { :quiet } else { :ongoing }
  }
}

spec fn is_on_three_commits(own: [Failure]) -> Bool {
  any one in own {
    any two in own {
      any three in own { one.at.position < two.at.position < three.at.position }
    }
  }
}

// At the end of the day, this commit was its branch's latest.
spec fn is_latest(position: Int, commits: [Commit], day: Day) -> Bool {
  commit = commits.get(position) else return false
  commit.day <= day and every later, other in commits {
    if later > position and other.day <= day { other.branch != commit.branch }
  }
}

pub fn Standings.new(ledger: Ledger, patterns: Patterns, day: Day) -> Standings {
  claim every suspect: Suspect {
    own = so_far(suspect, ledger, patterns, day)
    match result.of(suspect) {
      none => own.is_empty()
      some(standing) => is_due(standing, suspect, own, ledger.commits, day)
    }
  }

  by_suspect = ledger.failures.filter(it => it.day <= day).group_by(it => suspect_of(it, patterns))

  var found = Map<Suspect, Standing>()
  for suspect, own in by_suspect {
    invariant every it: Suspect { found.has(it) == (by_suspect.has(it) and not _rest.has(it)) }
    invariant every it, standing in found {
      is_due(standing, it, so_far(it, ledger, patterns, day), ledger.commits, day)
    }

    found[suspect] = judge(suspect, own, ledger.commits, day)
  }

  Standings { found }
}

pub fn Standings.of(self, suspect: Suspect) -> Standing? { @found.get(suspect) }

pub fn Standings.status(self, suspect: Suspect) -> Status? { @of(suspect)?.status }

pub fn Standings.ongoing_among(self, suspects: [Suspect]) -> List<Suspect> {
  claim every it: Suspect {
    result.has(it) == (suspects.has(it) and @of(it)?.status == :ongoing)
  }

  suspects.filter(suspect => @status(suspect) == :ongoing)
}

// `own` has all of the suspect's failures up to the end of `day`.
fn judge(suspect: Suspect, own: [Failure], commits: [Commit], day: Day) -> Standing {
  claim is_due(result, suspect, own, commits, day)

  last_failed = own.map(it => it.day).max() else panic("a problem has a failure")
  status = match suspect {
    :unreliable(_) => judge_unreliable(own, last_failed, day)
    :stretch(_) | :isolated(_) => judge_breakage(suspect, own, commits, day)
    :machine(machine) => judge_machine(machine, own, commits, day)
  }

  Standing { status, last_failed }
}

fn judge_unreliable(own: [Failure], last_failed: Day, day: Day) -> Status {
  if is_on_few_commits(own) { return :rare }
  if day - last_failed < recent_days { :ongoing } else { :quiet }
}

fn judge_breakage(suspect: Suspect, own: [Failure], commits: [Commit], day: Day) -> Status {
  if is_on_a_latest_commit(own, commits, day) { return :ongoing }
  if suspect is :isolated(_) and is_on_few_commits(own) { :rare } else { :quiet }
}

fn judge_machine(machine: Machine, own: [Failure], commits: [Commit], day: Day) -> Status {
  require own.size > 0

  if has_recovered(machine, own, commits, day) { :quiet } else { :ongoing }
}

fn is_on_few_commits(own: [Failure]) -> Bool {
  claim result == not is_on_three_commits(own)

  Set.of(own.map(it => it.at.position)).size < min_commits_to_judge
}

fn is_on_a_latest_commit(own: [Failure], commits: [Commit], day: Day) -> Bool {
  claim result == any it in own { is_latest(it.at.position, commits, day) }

  Branch.all.any(branch => {
    latest = commits.find_last_where(commit => commit.day <= day and commit.branch == branch)
    own.any(it => latest == it.at.position)
  })
}

// No breakage is folded away, as quiet or as too rare to judge, until each test that it failed has
// been seen to pass.
pub proof fn ongoing_until_passed(ledger: Ledger, patterns: Patterns, day: Day, failure: Failure) {
  require ledger.commits.is_sorted_by(commit => commit.day)
  require every commit in ledger.commits { commit.runs.size > 0 }
  require identical(patterns, Patterns(ledger))
  require ledger.failures.has(failure), failure.cause == :breakage, failure.day <= day
  require Standings(ledger, patterns, day).status(suspect_of(failure, patterns)) != :ongoing
  claim any later, commit in ledger.commits {
    later > failure.at.position
      and commit.day <= day
      and commit.branch == failure.branch
      and any run in commit.runs { not run.failed.has(failure.test) }
  }

  commits = ledger.commits
  suspect = suspect_of(failure, patterns)
  own = so_far(suspect, ledger, patterns, day)
  prove own.has(failure)
  prove due_status(suspect, own, commits, day) != :ongoing

  latest = commits.find_last_where(it => it.day <= day and it.branch == failure.branch) else return
  prove every position in 0..=latest { commits[position].day <= day }

  // If the test hadn't passed since, this problem would have a failure on the latest commit.
  if never_passed(failure.test, failure.branch, commits, failure.at.position, latest) {
    fails_again_in_same_problem(ledger, patterns, failure, latest)
    prove any it in own { it.at.position == latest }
  }
}
