// The likely problems behind the failures that are showing, costliest first.
import ../board
import ../plan
import ../rules/evidence { exhibits }
import ../rules/filter { Filter }
import ../rules/problems { Problem }
import ../rules/totals { Totals }
import ./cause_icon { CauseIcon }
import ./evidence_sheet { ExhibitCard, show_evidence }
import ./savings { Savings }
import ./words

const short_list = 8

// A list as short as this leaves room for an example.
const few_problems = 3

pub view ProblemList() {
  var shows_all = false
  live widened = Filter { ..board.filter, tests: [], machines: [], causes: [] }

  <section class="panel" aria-label="Problems">
    <header>
      <h2>"Fix these first " <span class="as-of">"as of {words.date(board.as_of)}"</span></h2>
      if @widened != board.filter {
        <button class="link" on.click={board.show(@widened)}>"Show all problems"</button>
      }
    </header>
    if board.problems.is_empty() {
      <p class="empty">"Nothing failed here, so there's nothing to fix."</p>
    } else {
      <Savings/>
    }
    <ol>
      for place, problem in board.problems if @shows_all or place < short_list key problem.suspect {
        <ProblemRow place={place} problem={problem}/>
      }
    </ol>
    if board.problems.size <= few_problems { <CostliestCommit/> }
    if board.problems.size > short_list {
      <button class="ghost small more" on.click={@shows_all = not @shows_all}>
        if @shows_all { "Show fewer" } else { "Show {board.problems.size - short_list} more" }
      </button>
    }
  </section>
}

view CostliestCommit() {
  live found = exhibits(board.failures, board.ledger)

  if @found.first() is some(exhibit) {
    <div class="example">
      <header><h2>"Costliest commit"</h2></header>
      <ExhibitCard exhibit={exhibit}/>
    </div>
  }
}

view ProblemRow(place: Int, problem: Problem) {
  live totals = Totals(problem.failures)
  live cause = problem.suspect.cause()
  live title = words.title(problem.suspect, board.roster)
  live worst = board.problems.first()?.minutes() else 0

  <li class="problem cause-{@cause.name}">
    <span class="rank">"{place + 1}"</span>
    <div class="heading">
      <button class="plain title" on.click={board.show(problem.singled_out(board.filter))}>
        {@title}
      </button>
      <strong>{words.minutes(@totals.minutes)}</strong>
    </div>
    <StatusLine problem={problem}/>
    <p class="facts">
      <span class="kind"><CauseIcon cause={@cause}/>{@cause.label}</span>
      if problem.days() is some(days) {
        <span class="reach">
          "{problem.commit_count().with_noun("commit", "commits")}, {words.dates(days)}"
        </span>
      }
    </p>
    if @cause != :bad_machine { <Members problem={problem}/> }
    if words.origin(problem.suspect, board.ledger.commits) is some(origin) {
      <p class="origin">{origin}</p>
    }
    <div class="meter" aria-hidden="true">
      <i class="waiting" style.width="{words.share(@totals.waiting, @worst)}%"></i>
      <i style.width="{words.share(@totals.rerunning, @worst)}%"></i>
    </div>
    <div class="foot">
      <span class="split-up">
        "{@totals.waiting.with_commas()} waiting, {@totals.rerunning.with_commas()} rerunning"
      </span>
      <button
        class="link show-evidence"
        aria-label="Evidence for problem {place + 1}"
        on.click={show_evidence(@title, problem.failures)}
      >
        "Evidence"
      </button>
      <label class="fix">
        <input
          type="checkbox"
          aria-label="Fix problem {place + 1}"
          checked={plan.fixed.has(problem.suspect)}
          on.change={plan.set_fixed(problem.suspect, checked)}
        />
        "Fix"
      </label>
    </div>
  </li>
}

view StatusLine(problem: Problem) {
  live standing = board.standings.of(problem.suspect) else panic("a listed problem has failed")
  live recent =
    "{words.minutes(problem.minutes_since(board.since))} since {words.date(board.since)}"

  <p class="standing" class.ongoing={@standing.status == :ongoing}>
    match (@standing.status, problem.suspect.cause()) {
      (:ongoing, :unreliable) => "Still failing, {@recent}"
      (:ongoing, :breakage) => "Broken as of {words.date(board.as_of)}, {@recent}"
      (:ongoing, :bad_machine) => "Still sick, {@recent}"
      (:quiet, _) => "Last failed {words.date(@standing.last_failed)}"
      (:rare, _) => "Too rare to judge"
    }
  </p>
}

// The problem's tests, unless there's only the one that its title names.
view Members(problem: Problem) {
  live tests = board.roster.tests(problem.suspect)
  live shown = problem.shown_tests()

  if @tests.size > 1 {
    <p class="members">
      for place, test in @tests key test {
        if place > 0 { " + " }
        if @shown.has(test) {
          {test.name}
        } else {
          <span class="dimmed">"{test.name} (hidden)"</span>
        }
      }
    </p>
  }
}
