// A slow, plain account of a history, which the page tests check the screen against. It works
// from the raw commits, and deliberately shares no code with the rules.
import ./board
import ./invent/builds
import ./rules/cause { Cause }
import ./rules/history { Commit }
import ./rules/project { Branch, Machine, Test }

pub data Entry {
  hash: Text,
  attempt: Int,
  day: Int,
  branch: Branch,
  machine: Machine,
  test: Test,
  cause: Cause,
  stretch: Ends?,
  waiting: Int = 0,
  rerunning: Int = 0,
}

// The hashes of a stretch's first and last commits, and of its branch's next one.
pub data Ends { first: Text, last: Text, next: Text? }

pub fn commits(seed: Int = board.first_seed) -> List<Commit> { builds.invent(seed).commits }

pub fn entries(seed: Int = board.first_seed) -> List<Entry> {
  all = commits(seed)
  var found = List<Entry>()
  for position, commit in all {
    for attempt, run in commit.runs {
      var own = run.failed.map(test => Entry {
        hash: commit.hash,
        attempt,
        day: commit.day,
        branch: commit.branch,
        machine: run.machine,
        test,
        cause: cause_of(all, commit, run.machine, test),
        stretch: stretch_of(all, commit, test),
      })

      // The next run's minutes are dealt out one at a time, like cards.
      if commit.runs.get(attempt + 1) is some(next) {
        for minute in 0..next.waiting { own[(position + minute) % run.failed.size].waiting += 1 }
        for minute in 0..next.running { own[(position + minute) % run.failed.size].rerunning += 1 }
      }

      found.append(own)
    }
  }

  found
}

pub fn cost(some_entries: [Entry]) -> Int { some_entries.sum(it => it.waiting + it.rerunning) }

pub fn cost_text(some_entries: [Entry]) -> Text { "{cost(some_entries).with_commas()} min" }

// Each cause's percentage. The points are handed out one at a time, to the first that's owed most.
pub fn percents(some_entries: [Entry]) -> List<Int> {
  whole = cost(some_entries)
  parts = Cause.all.map(cause => cost(some_entries.filter(it => it.cause == cause)))
  var points: List<Int> = [0, 0, 0]
  while whole > 0 and points.sum() < 100 {
    neediest = [0, 1, 2].sorted_by(place => points[place] * whole - 100 * parts[place])[0]
    points[neediest] += 1
  }

  points
}

fn cause_of(all: [Commit], commit: Commit, machine: Machine, test: Test) -> Cause {
  passes = commit.runs.filter(run => not run.failed.has(test))
  if passes.is_empty() { return :breakage }
  if passes.all(run => run.machine == machine) { return :unreliable }
  if is_bad_day(all, machine, commit.day) { :bad_machine } else { :unreliable }
}

// Cuts the branch at each commit that passed the test, and takes the piece that has this commit.
fn stretch_of(all: [Commit], commit: Commit, test: Test) -> Ends? {
  if not always_failed(commit, test) { return none }

  var piece = List<Text>(), next: Text? = none
  for other in all {
    if other.branch != commit.branch { continue }
    if always_failed(other, test) {
      piece.push(other.hash)
    } else if piece.has(commit.hash) {
      next = other.hash
      break
    } else {
      piece.clear()
    }
  }

  if piece.size < 2 { none } else { Ends { first: piece[0], last: piece[piece.size - 1], next } }
}

fn always_failed(commit: Commit, test: Test) -> Bool {
  commit.runs.all(run => run.failed.has(test))
}

fn is_bad_day(all: [Commit], machine: Machine, day: Int) -> Bool {
  var ran = Set<Text>(), contradicted = Set<Text>(), tests = Set<Test>()
  for commit in all {
    if commit.day != day { continue }
    for run in commit.runs.filter(it => it.machine == machine) {
      ran.add(commit.hash)
      for test in run.failed {
        if commit.runs.any(other => other.machine != machine and not other.failed.has(test)) {
          contradicted.add(commit.hash)
          tests.add(test)
        }
      }
    }
  }

  contradicted.size >= 3 and 2 * contradicted.size >= ran.size and tests.size >= 12
}

// Every test is in one group, which may have no other. The group that cost most comes first.
pub fn groups(all: [Entry]) -> List<List<Test>> {
  countings = [failed_runs(all, [:unreliable, :breakage]), failed_runs(all, [:unreliable])]

  var found = List<List<Test>>()
  for test in Test.all {
    if not found.any(group => group.has(test)) { found.push(grown(countings, [test])) }
  }

  found.sorted_by(group => -cost(all.filter(it => group.has(it.test))))
}

// Each run's tests that failed for one of these causes.
fn failed_runs(all: [Entry], causes: [Cause]) -> List<List<Test>> {
  counted = all.filter(it => causes.has(it.cause))
  counted.group_by(it => (it.hash, it.attempt)).values().map(run => run.map(it => it.test))
}

fn grown(countings: [List<List<Test>>], group: [Test]) -> List<Test> {
  wider = Test.all.filter(test => {
    group.any(it => it == test or countings.any(runs => fail_together(runs, it, test)))
  })

  if wider.size == group.size { wider } else { grown(countings, wider) }
}

fn fail_together(runs: [List<Test>], one: Test, other: Test) -> Bool {
  both = runs.count(run => run.has(one) and run.has(other))
  both >= 5 and 2 * both >= runs.count(run => run.has(one) or run.has(other))
}

// The entries behind each problem, with the costliest first.
pub fn problems(shown: [Entry], all_groups: [List<Test>]) -> List<List<Entry>> {
  shown.group_by(it => culprit(it, all_groups)).values().sorted_by(own => -cost(own))
}

// Names what would have to be fixed for this failure to go away.
pub fn culprit(entry: Entry, all_groups: [List<Test>]) -> Text {
  if entry.cause == :bad_machine { return entry.machine.name }
  if entry.stretch is some(ends) {
    return "{entry.branch.name} from {ends.first} to {ends.last}"
  }

  place = all_groups.find_where(group => group.has(entry.test)) else panic("in no group")
  "{entry.cause.name} in group {place}"
}

pub fn tests_in(some_entries: [Entry]) -> List<Test> {
  Test.all.filter(test => some_entries.any(it => it.test == test))
}

// `whole` has all of one problem's entries, whatever is hidden.
pub fn title(whole: [Entry]) -> Text {
  if whole[0].cause == :bad_machine { return "Machine {whole[0].machine.name}" }

  tests = tests_in(whole)
  areas = listed(Set.of(tests.map(test => Text(test.area))).keys())
  name = if tests.size == 1 { tests[0].label() } else { "{tests.size} {areas} tests" }
  if whole[0].stretch is none { name } else { "{name} on {whole[0].branch.label}" }
}

fn listed(names: [Text]) -> Text {
  last = names.size - 1
  if last < 2 { names.join(" and ") } else { "{names[..last].join(", ")}, and {names[last]}" }
}

// What the row for a real breakage says about its commits.
pub fn origin(entry: Entry) -> Text {
  ends = entry.stretch else return "Isolated commits"
  next = ends.next else return "Broke at {ends.first}, still broken"
  "Broke at {ends.first}, passed again at {next}"
}

// "ongoing", "quiet" or "rare" at the end of `day`, or "unseen" if the problem hadn't yet failed.
// `whole` has all of its entries, whatever is hidden.
pub fn status(whole: [Entry], all: [Commit], day: Int) -> Text {
  own = whole.filter(it => it.day <= day)
  past = all[..all.count(commit => commit.day <= day)]
  last = own.last() else return "unseen"

  var latest = Map<Branch, Text>()
  for commit in past { latest[commit.branch] = commit.hash }

  is_ongoing = match last.cause {
    :unreliable => last.day + 6 >= day
    :breakage => own.any(it => latest[it.branch] == it.hash)
    :bad_machine => not results_after(last, past).contains("PPP")
  }

  is_isolated = last.cause == :breakage and last.stretch is none
  is_on_few_commits = own.group_by(it => it.hash).size < 3
  may_be_rare = last.cause == :unreliable or (is_isolated and not is_ongoing)
  if may_be_rare and is_on_few_commits { return "rare" }

  if is_ongoing { "ongoing" } else { "quiet" }
}

// A P or an F for each run that the entry's machine passed or failed after it.
fn results_after(entry: Entry, past: [Commit]) -> Text {
  var results = ""
  for commit in past {
    for attempt, run in commit.runs {
      if run.machine == entry.machine {
        results.add(if run.failed.is_empty() { "P" } else { "F" })
      }

      if commit.hash == entry.hash and attempt == entry.attempt { results.clear() }
    }
  }

  results
}

// The entries whose rerun wouldn't have happened, if the culprits in `fixed` had been fixed. Each
// commit is replayed without their failures, up to the first run that has none left.
pub fn spared(all: [Entry], all_groups: [List<Test>], fixed: [Text]) -> List<Entry> {
  var found = List<Entry>()
  for _, own in all.group_by(it => it.hash) {
    left = own.filter(it => not fixed.has(culprit(it, all_groups)))
    var attempt = 0
    while left.any(it => it.attempt == attempt) { attempt += 1 }
    found.append(own.filter(it => it.attempt >= attempt))
  }

  found
}

// The board's name for a day, such as "Sep 1" for day 1.
pub fn date(day: Int) -> Text {
  (month, start) = [("Aug", -30), ("Sep", 1), ("Oct", 31), ("Nov", 62), ("Dec", 92)].last_where(
    it => it.1 <= day
  ) else panic("before August")
  "{month} {day - start + 1}"
}

// The tooltip of a test's day in the first history, whose entries are `all`.
pub fn cell_tip(all: [Entry], test: Test, day: Int) -> Text {
  heading = "{test.label()}, {date(day)}"
  own = all.filter(it => it.test == test and it.day == day)
  if own.is_empty() { return "{heading}: passed" }

  runs = commits().filter(it => it.day == day).flat_map(it => it.runs).size
  causes = Cause.all.filter(cause => own.any(it => it.cause == cause))
  labels = causes.map(cause => cause.label.lower_ascii()).join(", ")
  "{heading}: failed {own.size} of {runs} runs ({labels})"
}

// The tooltip of a day's bar, when these entries are showing.
pub fn bar_tip(shown: [Entry], day: Int) -> Text {
  "{date(day)}: {cost_text(shown.filter(it => it.day == day))} lost"
}

// Reads a figure such as "1,234 min".
pub fn number_in(text: Str) -> Int {
  text.replace(",", "").cut(' ').0.to_int() else panic("not a number")
}
