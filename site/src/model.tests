// A slow, plain account of the first history, which the page tests check the screen against. It
// works from the raw commits, and deliberately shares no code with the rules.
import ./board
import ./invent/builds
import ./rules/cause { Cause }
import ./rules/history { Commit }
import ./rules/project { Branch, Machine, Test }

pub data Entry {
  hash: Text,
  attempt: Int,
  day: Int,
  branch: Branch,
  machine: Machine,
  test: Test,
  cause: Cause,
  waiting: Int = 0,
  rerunning: Int = 0,
}

pub fn commits() -> List<Commit> { builds.invent(board.first_seed).commits }

pub fn entries() -> List<Entry> {
  all = commits()
  var found = List<Entry>()
  for position, commit in all {
    for attempt, run in commit.runs {
      var own = run.failed.map(test => Entry {
        hash: commit.hash,
        attempt,
        day: commit.day,
        branch: commit.branch,
        machine: run.machine,
        test,
        cause: cause_of(all, commit, run.machine, test),
      })

      // The next run's minutes are dealt out one at a time, like cards.
      if commit.runs.get(attempt + 1) is some(next) {
        for minute in 0..next.waiting { own[(position + minute) % run.failed.size].waiting += 1 }
        for minute in 0..next.running { own[(position + minute) % run.failed.size].rerunning += 1 }
      }

      found.append(own)
    }
  }

  found
}

pub fn cost(some_entries: [Entry]) -> Int { some_entries.sum(it => it.waiting + it.rerunning) }

pub fn cost_text(some_entries: [Entry]) -> Text { "{cost(some_entries).with_commas()} min" }

fn cause_of(all: [Commit], commit: Commit, machine: Machine, test: Test) -> Cause {
  passes = commit.runs.filter(run => not run.failed.has(test))
  if passes.is_empty() { return :breakage }
  if passes.all(run => run.machine == machine) { return :unreliable }
  if is_bad_day(all, machine, commit.day) { :bad_machine } else { :unreliable }
}

fn is_bad_day(all: [Commit], machine: Machine, day: Int) -> Bool {
  var ran = Set<Text>(), contradicted = Set<Text>(), tests = Set<Test>()
  for commit in all {
    if commit.day != day { continue }
    for run in commit.runs.filter(it => it.machine == machine) {
      ran.add(commit.hash)
      for test in run.failed {
        if commit.runs.any(other => other.machine != machine and not other.failed.has(test)) {
          contradicted.add(commit.hash)
          tests.add(test)
        }
      }
    }
  }

  contradicted.size >= 3 and 2 * contradicted.size >= ran.size and tests.size >= 12
}

// The board's name for a day, such as "Sep 1" for day 1.
pub fn date(day: Int) -> Text {
  (month, start) = [("Aug", -30), ("Sep", 1), ("Oct", 31), ("Nov", 62), ("Dec", 92)].last_where(
    it => it.1 <= day
  ) else panic("before August")
  "{month} {day - start + 1}"
}

// Reads a figure such as "1,234 min".
pub fn number_in(text: Str) -> Int {
  text.replace(",", "").cut(' ').0.to_int() else panic("not a number")
}
